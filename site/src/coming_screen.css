.badge { margin-inline-start: 0.5rem }
