
895601223 40188 71 2 5513
