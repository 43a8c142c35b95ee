#!/usr/bin/env python3
"""Runs more of quick_queues.py, which would take over a minute as one script."""
from quick_queues import part_2

part_2()
