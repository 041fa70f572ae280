#!/usr/bin/env python3
"""Runs the audit in audit.py on a policy that limits the grant for each student."""
import sys
from fractions import Fraction

sys.dont_write_bytecode = True

import audit

# This is near the usual entitlement, so a limit may be above it, below it or below the floor.
audit.audit_files(has_two_years=True, max_grant=Fraction("18500.5"))
