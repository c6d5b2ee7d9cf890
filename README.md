# Puppy Carrier Deductions

An HTTP service on Postgres that says which hidden traits a puppy could carry.
