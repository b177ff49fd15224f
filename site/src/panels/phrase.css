.ends { white-space: nowrap; }
