# damagemap

Damages a stored byte sequence region by region, and maps where its reader notices, recovers, loses
extra records or silently returns wrong data.
