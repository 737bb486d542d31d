#!/bin/sh
exec checks/run.sh guesses
