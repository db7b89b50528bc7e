# drawback

A customs service that matches exported goods to earlier imports of their materials, and works out
how much of the duty can be refunded. It speaks JSON over HTTP, and keeps its data in Postgres.
