/Td6WFoAAATm1rRGAgAhARYAAAB0L+Wj4AA/AAldAAUMVA6SZsAAAAAAAABfxZ0OPOatwAABJUBc
JKm+H7bzfQEAAAAABFla
