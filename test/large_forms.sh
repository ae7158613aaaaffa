#!/bin/sh
# Runs the large month again, in a court whose headings need forms.
exec python3 "$(dirname "$0")/large.py" 30000 forms
