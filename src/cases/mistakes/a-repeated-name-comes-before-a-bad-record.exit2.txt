fair-shares: in.json: "tory" is listed twice
