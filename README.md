# Which Style Rule Won

A full-screen terminal program that explains why an element of a page has a given color or font.
