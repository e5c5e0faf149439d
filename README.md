# Register scan intake

Takes in scans of burial registers, checks them, and publishes the registers that pass. SPEC.md has the rules.
