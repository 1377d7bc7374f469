.league { max-width: 52rem }
