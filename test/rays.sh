#!/bin/sh
exec checks/run.sh rays
