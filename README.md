# Passenger Weight Survey

An HTTP service that derives an airline's standard passenger masses from its survey's scale logs.
