# Payroll Submission Divider

Divides a year-end filing into parts that fit a gateway's size limit, and maps the receiver's
rejections back to people. SPEC.md describes it, and NOTES.md has its rules.
