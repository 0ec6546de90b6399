#!/bin/sh
# Gives the program typical work, to renew src/main.counts: stet build --profile -- bench/train.sh
set -eu

bench/shelf.py tmp
head -n 40000 tmp/shelf.txt | sed 's/w/ш/g; s/$/\r/' > tmp/unusual.txt
for options in "" "--all"; do
  tmp/main $options --ignore tmp/ignore.txt tmp/shelf.txt
  tmp/main $options --deliberate tmp/unusual.txt
  tmp/main $options examples/ferry.md
done > /dev/null
