# Issue entitlement fulfilment service

An HTTP service that tracks magazine subscriptions by the number of issues owed. SPEC.md describes it.
