# Loudness Delivery Portal

An HTTP service on Postgres, where post houses file loudness reports and a broadcaster reviews them.
