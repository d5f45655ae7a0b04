fair-shares: in.json: "Health​" is listed twice
