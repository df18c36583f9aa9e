# Blind Claim Audit Sample

An HTTP service that draws a seeded sample of benefit decisions for blind rework, then estimates how
much was overpaid and underpaid across the whole period.
