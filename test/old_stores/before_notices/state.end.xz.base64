/Td6WFoAAATm1rRGAgAhARYAAAB0L+WjAQAZCjEwNDU2NTczOSAzMTQ0IDExIDIgMjA5MQoAAABB
r6eqVnVKMAABMhogGJQwH7bzfQEAAAAABFla
