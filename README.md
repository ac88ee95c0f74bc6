# remote-gc

Collects garbage among simulated nodes that hold references to each other's objects.
