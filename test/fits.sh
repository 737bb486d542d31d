#!/bin/sh
exec checks/run.sh fits
