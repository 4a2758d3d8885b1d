#!/bin/sh
# Runs the audits of large.py on 5,000 changes to one dough, with ten batches to an order.
exec python3 "$(dirname "$0")/large.py" 5000 1 10
