# Cliff Bed Ages

An HTTP service on Postgres that joins collectors' observations of rock layers, to bracket a fossil's age and expose contradictory matches between cliffs.
