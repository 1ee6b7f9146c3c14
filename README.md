# Spinning Off a Studio
An HTTP service on Postgres that divides one design collective's workspace into two independent ones.
