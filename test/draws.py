"""Random vectors and turns, for the scripts that make up figures."""
import math
import random


class Draws(random.Random):
    def vector(self, reach):
        return [self.uniform(-reach, reach) for _ in range(3)]

    def turn(self, liveliness):
        """Returns the 7 numbers of a motion that doesn't shift. A liveliness of 0 is no turn."""
        axis = self.vector(liveliness)
        return [*axis, math.sqrt(1 - sum(part * part for part in axis)), 0, 0, 0]
