# Telescope Data Release Dates

An HTTP service that works out when astronomers' exclusive access to their observations ends.
