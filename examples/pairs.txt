# 4.25% of 2054
2024-05-15 2024-11-15
2024-11-15 2025-05-15

# 4% of 2030, which pays at month ends
2024-08-31 2025-02-28
2025-02-28 2025-08-31
