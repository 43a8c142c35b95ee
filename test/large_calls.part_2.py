#!/usr/bin/env python3
"""Runs more of large_calls.py, which would take over a minute as one script."""
from large_calls import part_2

part_2()
