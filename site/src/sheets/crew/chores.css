.chores ul { margin: 0.4rem 0 0; }
