# plays

Counts broadcasts of archive clips against their licenses.
