fair-shares: in.json: the appointed places on Justice don't add up to its size of 11
