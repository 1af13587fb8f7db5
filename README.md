# The Last Mulberry Leaf

A command that paints a mulberry, and the household that strips it to feed their silkworms.
