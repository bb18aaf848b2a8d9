# Quarry Wedge Bolting

Finds the rock wedges that can slide from a quarry face. See SPEC.md.
