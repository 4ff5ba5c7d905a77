# Household Shelter Allocator

Assigns whole households to the emergency shelters that they can reach when roads close.
