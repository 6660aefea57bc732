textarea { min-height: 10rem; max-height: 40vh }
