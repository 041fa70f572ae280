#!/usr/bin/env python3
"""Runs the audit in audit.py on files that give last year's students."""
import sys

sys.dont_write_bytecode = True

import audit

audit.audit_files(has_two_years=True)
