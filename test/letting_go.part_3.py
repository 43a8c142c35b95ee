#!/usr/bin/env python3
"""Runs more of letting_go.py, which would take over a minute as one script."""
from letting_go import part_3

part_3()
