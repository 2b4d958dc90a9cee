Beginning at M-101 (iron pin at the fork of Mill Road)
  corner: E 5000.00 N 5000.00

Line 2: thence north 45 degrees east 20 chains to the old stone pile
  accepted: M-102 (pile of stones), score 100, misfit +0.38 ft and +0°00'55"
  corner: E 5933.90 N 5933.40

Line 3: thence S 60° E 40 rods to a large white oak
  accepted: M-104 (white oak, blazed), score 80, misfit -0.18 ft and +0°02'20"
  corner: E 6505.10 N 5603.10

Line 4: thence due south 12 chains 50 links to an iron pipe
  ambiguous: 2 candidates agree with the distance
    M-106 (iron pipe), score 100, misfit -0.50 ft and -0°01'15"
    M-107 (iron pipe in concrete), score 80, misfit +0.48 ft and -2°29'33"
  corner: E 6505.10 N 4778.10 (computed from the call)

Line 5: thence west 1,435 feet to a chestnut stump
  no match: no monument nearby fits the phrase
  corner: E 5070.10 N 4778.10 (computed from the call)

Line 6: thence N 17° 35' W 3.53 chains to the place of beginning
  accepted: M-101 (iron pin at the fork of Mill Road), score 100, misfit -0.27 ft and +0°03'06"
  corner: E 5000.00 N 5000.00

5 calls, 2 unresolved: line 4, line 5
