#!/bin/sh
exec sh "$(dirname "$0")/run_check.sh" grades
