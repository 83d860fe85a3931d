date,region,why
2025-12-25,,Christmas
2025-12-26,,Boxing Day
2026-01-01,,New Year
2026-11-12,Coast,office flooded
