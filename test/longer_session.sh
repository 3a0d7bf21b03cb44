#!/bin/sh
# A sitting of three hours has rare slips that the usual one doesn't, such as a very quick word.
exec python3 "$(dirname "$0")/long_session.py" 2500
