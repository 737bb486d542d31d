#!/bin/sh
exec checks/run.sh full_table
