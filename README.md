# Laptop credential broker

A local HTTP service that lends credentials to terminal sessions, by project folder and process ancestry.
