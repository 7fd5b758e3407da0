# Kindly Tell My Sister

Two aunts aren't speaking, so everything they say at the wedding dinner is passed along by the guests
between them. This command writes an account of it for the bride.
