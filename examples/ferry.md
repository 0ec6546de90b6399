# The Ferry

Mist lay over the water meadow like gossamer. Ines carried the
storm lantern down to the landing, step by step, and waited.
She was cold. She was early. She was not, she told herself,
afraid. A gossamer thread brushed her cheek, and something
glimmered in the deep, deep water under the planks.

When the ferry came, Ines knew it by the glimmer of its own
storm lantern. The ferry nudged the posts and stopped.

# The Far Bank

By morning the gossamer had burned away.
