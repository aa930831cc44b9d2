# Orchestral Part Extractor
A server that hands a score's movements to workers, and keeps the parts that they extract.
