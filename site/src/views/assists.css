select { width: auto; max-width: 12rem }
