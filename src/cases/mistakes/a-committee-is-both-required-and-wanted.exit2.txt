fair-shares: in.json: the government names the committee Health twice
