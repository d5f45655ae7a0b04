# files: legacy/committee_shares.py
