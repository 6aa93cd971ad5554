#!/bin/sh
exec sh bench/run.sh paging
