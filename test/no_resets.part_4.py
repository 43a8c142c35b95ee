#!/usr/bin/env python3
"""Runs more of no_resets.py, which would take over a minute as one script."""
from no_resets import part_4

part_4()
