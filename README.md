# Fuel card authorization service

An HTTP service that caps the fuel that each driver of a fleet takes in a day. SPEC.md has the API.
