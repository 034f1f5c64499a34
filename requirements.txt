# The glue needs only Python's standard library, and recording.py its own package.
# files: src/parsing
