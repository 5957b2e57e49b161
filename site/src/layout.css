.signed-out { visibility: hidden }
