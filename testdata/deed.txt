# The mill lot, from the iron pin at the fork of Mill Road.
thence north 45 degrees east 20 chains to the old stone pile
thence S 60° E 40 rods to a large white oak
thence due south 12 chains 50 links to an iron pipe
thence west 1,435 feet to a chestnut stump
thence N 17° 35' W 3.53 chains to the place of beginning
