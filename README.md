# Rice for School Lunches

An HTTP service on Postgres that compares school kitchens' rice use with the meals that they served, and arranges rice from nearby schools when a delivery will come too late.
