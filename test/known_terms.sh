#!/bin/sh
exec checks/run.sh known_terms
