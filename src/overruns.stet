// Reports of viewings that really used more light than was left.
