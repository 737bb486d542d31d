#!/bin/sh
exec checks/run.sh odd_tables
