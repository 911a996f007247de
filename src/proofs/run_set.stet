// Why each slice that's picked has room in the pool.
part of run_set
