claim_id,region,damage_date,report_date
C1,Coast,2026-11-10,2026-11-10
C2,Valley,2026-11-10,2026-11-10
C3,Valley,2026-11-10,2026-11-10
C4,Coast,2026-11-10,2026-11-10
C5,North,2026-11-10,2026-11-10
C6,Coast,2026-11-10,2026-11-10
C7,Valley,2026-11-10,2026-11-10
C8,North,2026-11-10,2026-11-10
C9,Coast,2026-11-10,2026-11-10
C10,North,2026-11-10,2026-11-10
C11,Coast,2026-11-10,2026-11-10
C12,North,2026-11-10,2026-11-10
C13,Coast,2026-11-10,2026-11-10
C14,North,2026-11-10,2026-11-10
C15,North,2026-11-10,2026-11-10
C16,North,2026-11-10,2026-11-10
C17,Coast,2026-11-10,2026-11-10
C18,North,2026-11-10,2026-11-10
C19,North,2026-11-10,2026-11-10
C20,North,2026-11-10,2026-11-10
C21,Coast,2026-11-10,2026-11-10
C22,Coast,2026-11-10,2026-11-10
C23,Coast,2026-11-10,2026-11-10
C24,Valley,2026-11-10,2026-11-10
C25,North,2026-11-10,2026-11-10
C26,Coast,2026-11-10,2026-11-10
C27,Coast,2026-11-10,2026-11-10
C28,Valley,2026-11-10,2026-11-10
C29,North,2026-11-10,2026-11-10
C30,Coast,2026-11-10,2026-11-10
C31,Coast,2026-11-10,2026-11-10
C32,Valley,2026-11-10,2026-11-10
C33,Coast,2026-11-10,2026-11-10
C34,Coast,2026-11-10,2026-11-10
C35,Valley,2026-11-10,2026-11-10
C36,Valley,2026-11-10,2026-11-10
C37,Coast,2026-11-10,2026-11-10
C38,North,2026-11-10,2026-11-10
C39,Coast,2026-11-10,2026-11-10
C40,North,2026-11-10,2026-11-10
C41,North,2026-11-10,2026-11-10
C42,North,2026-11-10,2026-11-11
C43,North,2026-11-10,2026-11-11
C44,Coast,2026-11-11,2026-11-11
C45,Coast,2026-11-11,2026-11-11
C46,North,2026-11-11,2026-11-11
C47,North,2026-11-10,2026-11-11
C48,Coast,2026-11-10,2026-11-11
C49,North,2026-11-10,2026-11-11
C50,Coast,2026-11-10,2026-11-11
C51,Coast,2026-11-10,2026-11-11
C52,Coast,2026-11-11,2026-11-11
C53,North,2026-11-10,2026-11-11
C54,Valley,2026-11-10,2026-11-11
C55,North,2026-11-10,2026-11-11
C56,North,2026-11-10,2026-11-11
C57,Coast,2026-11-10,2026-11-11
C58,Coast,2026-11-10,2026-11-11
C59,Coast,2026-11-10,2026-11-11
C60,Coast,2026-11-10,2026-11-11
C61,North,2026-11-10,2026-11-11
C62,Valley,2026-11-11,2026-11-11
C63,North,2026-11-10,2026-11-11
C64,North,2026-11-10,2026-11-11
C65,Coast,2026-11-10,2026-11-11
C66,North,2026-11-10,2026-11-11
C67,Coast,2026-11-10,2026-11-11
C68,North,2026-11-10,2026-11-11
C69,Coast,2026-11-10,2026-11-11
C70,Coast,2026-11-10,2026-11-11
C71,Coast,2026-11-10,2026-11-11
C72,Coast,2026-11-10,2026-11-11
C73,Valley,2026-11-11,2026-11-11
C74,Coast,2026-11-10,2026-11-11
C75,Valley,2026-11-11,2026-11-11
C76,Valley,2026-11-10,2026-11-11
C77,North,2026-11-10,2026-11-11
C78,Valley,2026-11-10,2026-11-11
C79,Valley,2026-11-10,2026-11-11
C80,North,2026-11-11,2026-11-11
C81,Valley,2026-11-11,2026-11-11
C82,Coast,2026-11-11,2026-11-11
C83,Coast,2026-11-10,2026-11-11
C84,Coast,2026-11-11,2026-11-11
C85,Valley,2026-11-10,2026-11-11
C86,Coast,2026-11-10,2026-11-11
C87,Coast,2026-11-10,2026-11-11
C88,Coast,2026-11-10,2026-11-11
C89,North,2026-11-10,2026-11-11
C90,North,2026-11-10,2026-11-11
C91,Coast,2026-11-10,2026-11-11
C92,Coast,2026-11-10,2026-11-11
C93,North,2026-11-10,2026-11-11
C94,Coast,2026-11-10,2026-11-11
C95,Valley,2026-11-10,2026-11-11
C96,North,2026-11-10,2026-11-11
C97,Coast,2026-11-10,2026-11-11
C98,Coast,2026-11-10,2026-11-11
C99,North,2026-11-10,2026-11-11
C100,North,2026-11-10,2026-11-11
C101,North,2026-11-10,2026-11-11
C102,North,2026-11-11,2026-11-11
C103,Valley,2026-11-10,2026-11-11
C104,North,2026-11-10,2026-11-11
C105,North,2026-11-10,2026-11-11
C106,North,2026-11-10,2026-11-11
C107,North,2026-11-11,2026-11-11
C108,North,2026-11-11,2026-11-11
C109,Coast,2026-11-10,2026-11-11
C110,Coast,2026-11-10,2026-11-11
C111,North,2026-11-10,2026-11-11
C112,North,2026-11-10,2026-11-11
C113,Coast,2026-11-10,2026-11-11
C114,North,2026-11-10,2026-11-11
C115,Coast,2026-11-10,2026-11-11
C116,North,2026-11-10,2026-11-11
C117,Valley,2026-11-10,2026-11-11
C118,Coast,2026-11-10,2026-11-11
C119,Coast,2026-11-10,2026-11-11
C120,North,2026-11-10,2026-11-11
C121,North,2026-11-10,2026-11-11
C122,Coast,2026-11-10,2026-11-11
C123,North,2026-11-11,2026-11-11
C124,Valley,2026-11-10,2026-11-11
C125,Valley,2026-11-10,2026-11-11
C126,Coast,2026-11-10,2026-11-11
C127,Valley,2026-11-10,2026-11-11
C128,North,2026-11-10,2026-11-11
C129,Valley,2026-11-10,2026-11-11
C130,Coast,2026-11-10,2026-11-11
C131,North,2026-11-10,2026-11-11
C132,North,2026-11-11,2026-11-11
C133,Coast,2026-11-11,2026-11-11
C134,Coast,2026-11-10,2026-11-11
C135,Valley,2026-11-10,2026-11-11
C136,North,2026-11-11,2026-11-11
C137,North,2026-11-11,2026-11-11
C138,Coast,2026-11-10,2026-11-11
C139,North,2026-11-11,2026-11-11
C140,Valley,2026-11-10,2026-11-11
C141,Coast,2026-11-11,2026-11-11
C142,Coast,2026-11-10,2026-11-11
C143,North,2026-11-10,2026-11-11
C144,North,2026-11-10,2026-11-11
C145,Valley,2026-11-10,2026-11-11
C146,Valley,2026-11-11,2026-11-11
C147,Valley,2026-11-10,2026-11-11
C148,North,2026-11-10,2026-11-11
C149,North,2026-11-10,2026-11-11
C150,North,2026-11-10,2026-11-11
C151,North,2026-11-10,2026-11-11
C152,Coast,2026-11-10,2026-11-11
C153,North,2026-11-10,2026-11-11
C154,Coast,2026-11-10,2026-11-11
C155,Coast,2026-11-10,2026-11-11
C156,Valley,2026-11-10,2026-11-11
C157,Coast,2026-11-10,2026-11-11
C158,North,2026-11-10,2026-11-11
C159,North,2026-11-10,2026-11-11
C160,Valley,2026-11-10,2026-11-11
C161,North,2026-11-11,2026-11-11
C162,Coast,2026-11-10,2026-11-11
C163,Coast,2026-11-10,2026-11-11
C164,Coast,2026-11-10,2026-11-11
C165,Coast,2026-11-10,2026-11-11
C166,North,2026-11-10,2026-11-11
C167,North,2026-11-10,2026-11-11
C168,Coast,2026-11-10,2026-11-11
C169,North,2026-11-10,2026-11-11
C170,North,2026-11-10,2026-11-11
C171,Coast,2026-11-10,2026-11-11
C172,North,2026-11-10,2026-11-11
C173,Coast,2026-11-10,2026-11-11
C174,Valley,2026-11-10,2026-11-11
C175,Coast,2026-11-10,2026-11-11
C176,North,2026-11-10,2026-11-11
C177,Coast,2026-11-10,2026-11-11
C178,Valley,2026-11-10,2026-11-11
C179,Coast,2026-11-10,2026-11-11
C180,Coast,2026-11-10,2026-11-11
C181,Valley,2026-11-10,2026-11-11
C182,North,2026-11-10,2026-11-11
C183,Valley,2026-11-10,2026-11-11
C184,Coast,2026-11-10,2026-11-11
C185,Valley,2026-11-10,2026-11-11
C186,Coast,2026-11-10,2026-11-11
C187,North,2026-11-11,2026-11-11
C188,North,2026-11-10,2026-11-11
C189,Coast,2026-11-10,2026-11-11
C190,North,2026-11-10,2026-11-11
C191,North,2026-11-10,2026-11-11
C192,Coast,2026-11-10,2026-11-11
C193,Coast,2026-11-10,2026-11-11
C194,Coast,2026-11-10,2026-11-11
C195,Valley,2026-11-10,2026-11-11
C196,Valley,2026-11-10,2026-11-11
C197,Valley,2026-11-11,2026-11-11
C198,Coast,2026-11-10,2026-11-11
C199,Coast,2026-11-10,2026-11-11
C200,Valley,2026-11-10,2026-11-11
C201,North,2026-11-10,2026-11-11
C202,North,2026-11-10,2026-11-11
C203,Valley,2026-11-11,2026-11-11
C204,Coast,2026-11-10,2026-11-11
C205,Valley,2026-11-10,2026-11-11
C206,North,2026-11-10,2026-11-11
C207,Coast,2026-11-10,2026-11-11
C208,North,2026-11-10,2026-11-11
C209,Coast,2026-11-10,2026-11-11
C210,Coast,2026-11-10,2026-11-11
C211,Coast,2026-11-10,2026-11-11
C212,North,2026-11-11,2026-11-11
C213,North,2026-11-10,2026-11-11
C214,Coast,2026-11-10,2026-11-11
C215,North,2026-11-10,2026-11-11
C216,Valley,2026-11-10,2026-11-11
C217,Coast,2026-11-10,2026-11-11
C218,Coast,2026-11-10,2026-11-11
C219,Valley,2026-11-10,2026-11-11
C220,North,2026-11-10,2026-11-11
C221,Valley,2026-11-10,2026-11-11
C222,Valley,2026-11-10,2026-11-11
C223,Valley,2026-11-10,2026-11-11
C224,North,2026-11-10,2026-11-11
C225,Coast,2026-11-10,2026-11-11
C226,North,2026-11-10,2026-11-11
C227,Coast,2026-11-10,2026-11-11
C228,Valley,2026-11-10,2026-11-11
C229,North,2026-11-10,2026-11-11
C230,North,2026-11-10,2026-11-12
C231,Valley,2026-11-11,2026-11-12
C232,North,2026-11-10,2026-11-12
C233,North,2026-11-11,2026-11-12
C234,North,2026-11-11,2026-11-12
C235,Coast,2026-11-10,2026-11-12
C236,North,2026-11-10,2026-11-12
C237,North,2026-11-10,2026-11-12
C238,Valley,2026-11-10,2026-11-12
C239,Valley,2026-11-11,2026-11-12
C240,Coast,2026-11-10,2026-11-12
C241,Coast,2026-11-11,2026-11-12
C242,Valley,2026-11-11,2026-11-12
C243,North,2026-11-11,2026-11-12
C244,Valley,2026-11-12,2026-11-12
C245,North,2026-11-10,2026-11-12
C246,North,2026-11-11,2026-11-12
C247,Valley,2026-11-11,2026-11-12
C248,Valley,2026-11-11,2026-11-12
C249,Valley,2026-11-10,2026-11-12
C250,Valley,2026-11-10,2026-11-12
C251,North,2026-11-10,2026-11-12
C252,Coast,2026-11-11,2026-11-12
C253,North,2026-11-10,2026-11-12
C254,North,2026-11-11,2026-11-12
C255,North,2026-11-11,2026-11-12
C256,North,2026-11-11,2026-11-12
C257,North,2026-11-10,2026-11-12
C258,Coast,2026-11-11,2026-11-12
C259,Valley,2026-11-10,2026-11-12
C260,North,2026-11-10,2026-11-12
C261,Coast,2026-11-11,2026-11-12
C262,North,2026-11-10,2026-11-12
C263,North,2026-11-11,2026-11-12
C264,North,2026-11-10,2026-11-12
C265,North,2026-11-10,2026-11-12
C266,North,2026-11-10,2026-11-12
C267,North,2026-11-11,2026-11-12
C268,Valley,2026-11-10,2026-11-12
C269,North,2026-11-10,2026-11-12
C270,North,2026-11-12,2026-11-12
C271,Valley,2026-11-10,2026-11-12
C272,Valley,2026-11-10,2026-11-12
C273,Coast,2026-11-10,2026-11-12
C274,North,2026-11-11,2026-11-12
C275,Valley,2026-11-10,2026-11-12
C276,Coast,2026-11-10,2026-11-12
C277,North,2026-11-10,2026-11-12
C278,Coast,2026-11-10,2026-11-12
C279,Valley,2026-11-11,2026-11-12
C280,North,2026-11-10,2026-11-12
C281,North,2026-11-10,2026-11-12
C282,North,2026-11-11,2026-11-12
C283,North,2026-11-11,2026-11-12
C284,Valley,2026-11-10,2026-11-12
C285,Coast,2026-11-11,2026-11-12
C286,North,2026-11-10,2026-11-12
C287,Valley,2026-11-11,2026-11-12
C288,North,2026-11-10,2026-11-12
C289,North,2026-11-10,2026-11-12
C290,North,2026-11-11,2026-11-12
C291,North,2026-11-11,2026-11-12
C292,Coast,2026-11-10,2026-11-12
C293,Valley,2026-11-10,2026-11-12
C294,Valley,2026-11-10,2026-11-12
C295,North,2026-11-10,2026-11-12
C296,North,2026-11-11,2026-11-12
C297,Valley,2026-11-10,2026-11-12
C298,North,2026-11-11,2026-11-12
C299,Coast,2026-11-10,2026-11-12
C300,North,2026-11-11,2026-11-12
C301,Coast,2026-11-10,2026-11-12
C302,Valley,2026-11-11,2026-11-12
C303,Valley,2026-11-10,2026-11-12
C304,North,2026-11-10,2026-11-12
C305,Valley,2026-11-10,2026-11-12
C306,Valley,2026-11-10,2026-11-12
C307,North,2026-11-10,2026-11-12
C308,Coast,2026-11-10,2026-11-12
C309,North,2026-11-11,2026-11-12
C310,Valley,2026-11-11,2026-11-12
C311,North,2026-11-10,2026-11-12
C312,Valley,2026-11-11,2026-11-12
C313,Coast,2026-11-10,2026-11-12
C314,North,2026-11-10,2026-11-12
C315,Coast,2026-11-10,2026-11-12
C316,North,2026-11-10,2026-11-12
C317,North,2026-11-10,2026-11-12
C318,Coast,2026-11-10,2026-11-12
C319,North,2026-11-11,2026-11-12
C320,Valley,2026-11-10,2026-11-12
C321,Coast,2026-11-11,2026-11-12
C322,North,2026-11-11,2026-11-12
C323,Valley,2026-11-11,2026-11-12
C324,North,2026-11-11,2026-11-12
C325,Valley,2026-11-10,2026-11-12
C326,North,2026-11-10,2026-11-12
C327,North,2026-11-11,2026-11-12
C328,North,2026-11-11,2026-11-12
C329,North,2026-11-10,2026-11-12
C330,North,2026-11-10,2026-11-12
C331,Valley,2026-11-12,2026-11-12
C332,Valley,2026-11-10,2026-11-12
C333,North,2026-11-10,2026-11-12
C334,North,2026-11-10,2026-11-12
C335,North,2026-11-11,2026-11-12
C336,North,2026-11-11,2026-11-12
C337,Coast,2026-11-11,2026-11-12
C338,North,2026-11-10,2026-11-12
C339,Valley,2026-11-10,2026-11-12
C340,Valley,2026-11-11,2026-11-12
C341,Coast,2026-11-11,2026-11-12
C342,North,2026-11-11,2026-11-12
C343,North,2026-11-10,2026-11-12
C344,Coast,2026-11-10,2026-11-12
C345,Valley,2026-11-11,2026-11-12
C346,Coast,2026-11-10,2026-11-12
C347,Coast,2026-11-11,2026-11-12
C348,Valley,2026-11-11,2026-11-12
C349,North,2026-11-12,2026-11-12
C350,North,2026-11-11,2026-11-12
C351,North,2026-11-11,2026-11-12
C352,North,2026-11-11,2026-11-12
C353,Coast,2026-11-10,2026-11-12
C354,Valley,2026-11-11,2026-11-12
C355,Coast,2026-11-10,2026-11-12
C356,Valley,2026-11-11,2026-11-12
C357,North,2026-11-11,2026-11-12
C358,Valley,2026-11-10,2026-11-12
C359,North,2026-11-12,2026-11-12
C360,Coast,2026-11-11,2026-11-12
C361,Valley,2026-11-10,2026-11-12
C362,North,2026-11-11,2026-11-12
C363,Coast,2026-11-11,2026-11-12
C364,Valley,2026-11-11,2026-11-12
C365,Coast,2026-11-10,2026-11-12
C366,Valley,2026-11-10,2026-11-12
C367,North,2026-11-10,2026-11-12
C368,North,2026-11-10,2026-11-12
C369,North,2026-11-10,2026-11-12
C370,North,2026-11-11,2026-11-12
C371,Coast,2026-11-10,2026-11-12
C372,Valley,2026-11-11,2026-11-12
C373,Valley,2026-11-10,2026-11-12
C374,North,2026-11-10,2026-11-12
C375,Valley,2026-11-11,2026-11-12
C376,North,2026-11-12,2026-11-12
C377,North,2026-11-10,2026-11-12
C378,North,2026-11-10,2026-11-12
C379,Valley,2026-11-10,2026-11-12
C380,Valley,2026-11-10,2026-11-12
C381,North,2026-11-11,2026-11-12
C382,Valley,2026-11-11,2026-11-12
C383,North,2026-11-10,2026-11-12
C384,Valley,2026-11-11,2026-11-12
C385,Valley,2026-11-10,2026-11-12
C386,North,2026-11-11,2026-11-12
C387,North,2026-11-10,2026-11-12
C388,North,2026-11-11,2026-11-12
C389,Coast,2026-11-11,2026-11-12
C390,North,2026-11-12,2026-11-12
C391,Coast,2026-11-10,2026-11-13
C392,Valley,2026-11-10,2026-11-13
C393,North,2026-11-11,2026-11-13
C394,Coast,2026-11-10,2026-11-13
C395,Coast,2026-11-10,2026-11-13
C396,Coast,2026-11-10,2026-11-13
C397,Coast,2026-11-12,2026-11-13
C398,Coast,2026-11-12,2026-11-13
C399,Coast,2026-11-11,2026-11-13
C400,Coast,2026-11-11,2026-11-13
C401,Coast,2026-11-10,2026-11-13
C402,Coast,2026-11-11,2026-11-13
C403,Coast,2026-11-10,2026-11-13
C404,Coast,2026-11-11,2026-11-13
C405,Coast,2026-11-11,2026-11-13
C406,North,2026-11-11,2026-11-13
C407,Valley,2026-11-11,2026-11-13
C408,North,2026-11-11,2026-11-13
C409,Coast,2026-11-12,2026-11-13
C410,Coast,2026-11-11,2026-11-13
C411,Valley,2026-11-10,2026-11-13
C412,Valley,2026-11-11,2026-11-13
C413,Valley,2026-11-10,2026-11-13
C414,Coast,2026-11-10,2026-11-13
C415,Coast,2026-11-11,2026-11-13
C416,Coast,2026-11-12,2026-11-13
C417,Coast,2026-11-10,2026-11-13
C418,Coast,2026-11-11,2026-11-13
C419,Valley,2026-11-10,2026-11-13
C420,Coast,2026-11-11,2026-11-13
C421,Coast,2026-11-10,2026-11-13
C422,North,2026-11-10,2026-11-13
C423,North,2026-11-11,2026-11-13
C424,Coast,2026-11-11,2026-11-13
C425,Coast,2026-11-10,2026-11-13
C426,Valley,2026-11-10,2026-11-13
C427,Coast,2026-11-10,2026-11-13
C428,Coast,2026-11-11,2026-11-13
C429,Valley,2026-11-10,2026-11-13
C430,North,2026-11-10,2026-11-13
C431,Coast,2026-11-10,2026-11-13
C432,Coast,2026-11-10,2026-11-13
C433,Valley,2026-11-10,2026-11-13
C434,North,2026-11-11,2026-11-13
C435,Coast,2026-11-11,2026-11-13
C436,Coast,2026-11-12,2026-11-13
C437,North,2026-11-11,2026-11-13
C438,Coast,2026-11-10,2026-11-13
C439,Coast,2026-11-11,2026-11-13
C440,North,2026-11-11,2026-11-13
C441,North,2026-11-12,2026-11-13
C442,North,2026-11-12,2026-11-13
C443,North,2026-11-11,2026-11-13
C444,Coast,2026-11-10,2026-11-13
C445,Coast,2026-11-11,2026-11-13
C446,Coast,2026-11-11,2026-11-13
C447,North,2026-11-11,2026-11-13
C448,Coast,2026-11-10,2026-11-13
C449,North,2026-11-11,2026-11-13
C450,Coast,2026-11-10,2026-11-13
C451,Coast,2026-11-10,2026-11-13
C452,Coast,2026-11-10,2026-11-13
C453,North,2026-11-10,2026-11-13
C454,Coast,2026-11-11,2026-11-13
C455,North,2026-11-11,2026-11-13
C456,Coast,2026-11-11,2026-11-13
C457,Coast,2026-11-11,2026-11-13
C458,Coast,2026-11-11,2026-11-13
C459,Coast,2026-11-10,2026-11-13
C460,Coast,2026-11-11,2026-11-13
C461,Valley,2026-11-10,2026-11-13
C462,Valley,2026-11-11,2026-11-13
C463,Coast,2026-11-10,2026-11-13
C464,Valley,2026-11-11,2026-11-13
C465,Valley,2026-11-11,2026-11-13
C466,North,2026-11-11,2026-11-13
C467,Coast,2026-11-11,2026-11-13
C468,Coast,2026-11-10,2026-11-13
C469,Coast,2026-11-11,2026-11-13
C470,Valley,2026-11-10,2026-11-13
C471,Coast,2026-11-11,2026-11-13
C472,Coast,2026-11-10,2026-11-13
C473,Valley,2026-11-11,2026-11-13
C474,North,2026-11-12,2026-11-13
C475,Valley,2026-11-11,2026-11-13
C476,Coast,2026-11-12,2026-11-13
C477,Valley,2026-11-10,2026-11-13
C478,Coast,2026-11-10,2026-11-13
C479,North,2026-11-10,2026-11-13
C480,Coast,2026-11-10,2026-11-13
C481,North,2026-11-11,2026-11-13
C482,North,2026-11-11,2026-11-13
C483,Coast,2026-11-10,2026-11-13
C484,Coast,2026-11-10,2026-11-13
C485,Coast,2026-11-11,2026-11-13
C486,North,2026-11-11,2026-11-13
C487,Valley,2026-11-10,2026-11-13
C488,Valley,2026-11-12,2026-11-13
C489,Coast,2026-11-10,2026-11-13
C490,Coast,2026-11-11,2026-11-13
C491,North,2026-11-11,2026-11-13
C492,Coast,2026-11-11,2026-11-13
C493,Coast,2026-11-10,2026-11-13
C494,Coast,2026-11-10,2026-11-13
C495,Coast,2026-11-10,2026-11-13
C496,North,2026-11-10,2026-11-13
C497,North,2026-11-10,2026-11-13
C498,Valley,2026-11-12,2026-11-13
C499,Valley,2026-11-10,2026-11-13
C500,North,2026-11-11,2026-11-13
C501,North,2026-11-10,2026-11-13
C502,Valley,2026-11-10,2026-11-13
C503,Valley,2026-11-12,2026-11-13
C504,Coast,2026-11-10,2026-11-13
C505,Coast,2026-11-10,2026-11-13
C506,North,2026-11-10,2026-11-13
C507,Valley,2026-11-11,2026-11-13
C508,North,2026-11-10,2026-11-13
C509,Valley,2026-11-11,2026-11-13
C510,North,2026-11-11,2026-11-13
C511,Coast,2026-11-11,2026-11-13
C512,Coast,2026-11-11,2026-11-13
C513,Coast,2026-11-11,2026-11-13
C514,Valley,2026-11-10,2026-11-13
C515,Coast,2026-11-10,2026-11-13
C516,North,2026-11-10,2026-11-13
C517,Coast,2026-11-10,2026-11-13
C518,North,2026-11-12,2026-11-13
C519,Coast,2026-11-10,2026-11-13
C520,North,2026-11-11,2026-11-13
C521,Coast,2026-11-11,2026-11-13
C522,North,2026-11-12,2026-11-13
C523,Coast,2026-11-11,2026-11-13
C524,Coast,2026-11-10,2026-11-13
C525,Coast,2026-11-12,2026-11-13
C526,North,2026-11-11,2026-11-13
C527,Coast,2026-11-10,2026-11-13
C528,North,2026-11-12,2026-11-13
C529,Coast,2026-11-10,2026-11-13
C530,Valley,2026-11-10,2026-11-13
C531,Coast,2026-11-11,2026-11-13
C532,Coast,2026-11-10,2026-11-13
C533,Coast,2026-11-10,2026-11-13
C534,North,2026-11-11,2026-11-13
C535,Coast,2026-11-12,2026-11-13
C536,North,2026-11-10,2026-11-13
C537,Coast,2026-11-10,2026-11-13
C538,North,2026-11-10,2026-11-13
C539,Coast,2026-11-10,2026-11-13
C540,Coast,2026-11-11,2026-11-13
C541,Coast,2026-11-10,2026-11-13
C542,North,2026-11-11,2026-11-13
C543,North,2026-11-10,2026-11-13
C544,North,2026-11-11,2026-11-13
C545,Coast,2026-11-11,2026-11-13
C546,Coast,2026-11-10,2026-11-13
C547,Valley,2026-11-12,2026-11-13
C548,Valley,2026-11-12,2026-11-13
C549,Coast,2026-11-10,2026-11-13
C550,Coast,2026-11-10,2026-11-13
C551,North,2026-11-11,2026-11-13
C552,Valley,2026-11-10,2026-11-13
C553,Coast,2026-11-10,2026-11-13
C554,Valley,2026-11-11,2026-11-13
C555,Valley,2026-11-10,2026-11-13
C556,Valley,2026-11-10,2026-11-13
C557,Coast,2026-11-11,2026-11-13
C558,Coast,2026-11-11,2026-11-13
C559,Valley,2026-11-11,2026-11-13
C560,Coast,2026-11-11,2026-11-13
C561,Coast,2026-11-11,2026-11-13
C562,Coast,2026-11-10,2026-11-13
C563,Coast,2026-11-10,2026-11-13
C564,North,2026-11-11,2026-11-13
C565,Coast,2026-11-10,2026-11-13
C566,Coast,2026-11-11,2026-11-13
C567,North,2026-11-10,2026-11-13
C568,Valley,2026-11-11,2026-11-13
C569,Valley,2026-11-11,2026-11-13
C570,Valley,2026-11-10,2026-11-13
C571,Valley,2026-11-10,2026-11-13
C572,North,2026-11-11,2026-11-13
C573,Coast,2026-11-10,2026-11-13
C574,North,2026-11-10,2026-11-13
C575,Coast,2026-11-10,2026-11-13
C576,North,2026-11-10,2026-11-13
C577,North,2026-11-10,2026-11-13
C578,North,2026-11-11,2026-11-13
C579,Coast,2026-11-11,2026-11-13
C580,North,2026-11-11,2026-11-13
C581,Valley,2026-11-11,2026-11-13
C582,Coast,2026-11-10,2026-11-13
C583,Coast,2026-11-10,2026-11-13
C584,Coast,2026-11-12,2026-11-13
C585,Coast,2026-11-10,2026-11-13
C586,North,2026-11-11,2026-11-13
C587,Coast,2026-11-11,2026-11-13
C588,Coast,2026-11-11,2026-11-13
C589,North,2026-11-11,2026-11-13
C590,Valley,2026-11-10,2026-11-13
C591,Coast,2026-11-10,2026-11-13
C592,Coast,2026-11-10,2026-11-13
C593,Coast,2026-11-12,2026-11-13
C594,Coast,2026-11-10,2026-11-13
C595,Valley,2026-11-11,2026-11-13
C596,Coast,2026-11-11,2026-11-13
C597,Coast,2026-11-10,2026-11-13
C598,Coast,2026-11-11,2026-11-13
C599,North,2026-11-11,2026-11-13
C600,Coast,2026-11-11,2026-11-13
C601,Coast,2026-11-10,2026-11-13
C602,Coast,2026-11-10,2026-11-13
C603,Coast,2026-11-11,2026-11-13
C604,North,2026-11-11,2026-11-13
C605,North,2026-11-11,2026-11-13
C606,Valley,2026-11-11,2026-11-13
C607,North,2026-11-10,2026-11-13
C608,Coast,2026-11-12,2026-11-13
C609,Coast,2026-11-10,2026-11-13
C610,Coast,2026-11-10,2026-11-13
C611,Coast,2026-11-10,2026-11-13
C612,Coast,2026-11-10,2026-11-13
C613,Coast,2026-11-12,2026-11-13
C614,Valley,2026-11-10,2026-11-13
C615,Valley,2026-11-10,2026-11-13
C616,Coast,2026-11-10,2026-11-13
C617,Coast,2026-11-11,2026-11-13
C618,Coast,2026-11-10,2026-11-13
C619,Coast,2026-11-11,2026-11-13
C620,North,2026-11-11,2026-11-13
C621,Coast,2026-11-10,2026-11-13
C622,North,2026-11-11,2026-11-13
C623,Coast,2026-11-11,2026-11-13
C624,Coast,2026-11-11,2026-11-13
C625,North,2026-11-12,2026-11-13
C626,North,2026-11-12,2026-11-13
C627,Coast,2026-11-12,2026-11-13
C628,Coast,2026-11-11,2026-11-13
C629,Coast,2026-11-11,2026-11-13
C630,Coast,2026-11-12,2026-11-13
C631,Coast,2026-11-12,2026-11-13
C632,Coast,2026-11-10,2026-11-13
C633,North,2026-11-11,2026-11-13
C634,Coast,2026-11-11,2026-11-13
C635,Coast,2026-11-10,2026-11-13
C636,Coast,2026-11-12,2026-11-13
C637,North,2026-11-12,2026-11-13
C638,Coast,2026-11-10,2026-11-13
C639,Valley,2026-11-10,2026-11-13
C640,Coast,2026-11-11,2026-11-13
C641,Coast,2026-11-11,2026-11-13
C642,Coast,2026-11-10,2026-11-13
C643,North,2026-11-10,2026-11-13
C644,Coast,2026-11-10,2026-11-13
C645,North,2026-11-10,2026-11-13
C646,Coast,2026-11-10,2026-11-13
C647,Coast,2026-11-10,2026-11-13
C648,Coast,2026-11-11,2026-11-13
C649,Coast,2026-11-10,2026-11-13
C650,Coast,2026-11-11,2026-11-13
C651,Coast,2026-11-12,2026-11-13
C652,Valley,2026-11-10,2026-11-13
C653,North,2026-11-11,2026-11-13
C654,Coast,2026-11-10,2026-11-13
C655,Coast,2026-11-11,2026-11-13
C656,North,2026-11-11,2026-11-13
C657,Coast,2026-11-10,2026-11-13
C658,North,2026-11-11,2026-11-13
C659,Coast,2026-11-11,2026-11-13
C660,Coast,2026-11-10,2026-11-13
C661,Coast,2026-11-10,2026-11-13
C662,Coast,2026-11-11,2026-11-13
C663,Coast,2026-11-12,2026-11-13
C664,Coast,2026-11-11,2026-11-13
C665,Coast,2026-11-11,2026-11-13
C666,Coast,2026-11-10,2026-11-13
C667,Coast,2026-11-10,2026-11-13
C668,North,2026-11-10,2026-11-13
C669,Valley,2026-11-11,2026-11-13
C670,Coast,2026-11-10,2026-11-13
C671,Coast,2026-11-11,2026-11-13
C672,Coast,2026-11-11,2026-11-13
C673,Valley,2026-11-11,2026-11-13
C674,Coast,2026-11-10,2026-11-13
C675,North,2026-11-10,2026-11-13
C676,Coast,2026-11-11,2026-11-13
C677,North,2026-11-12,2026-11-13
C678,North,2026-11-11,2026-11-13
C679,Coast,2026-11-10,2026-11-13
C680,Coast,2026-11-10,2026-11-13
C681,North,2026-11-11,2026-11-13
C682,North,2026-11-11,2026-11-13
C683,Coast,2026-11-11,2026-11-13
C684,North,2026-11-10,2026-11-13
C685,North,2026-11-10,2026-11-13
C686,Coast,2026-11-11,2026-11-13
C687,North,2026-11-11,2026-11-13
C688,Coast,2026-11-11,2026-11-13
C689,Coast,2026-11-11,2026-11-13
C690,North,2026-11-10,2026-11-13
C691,Coast,2026-11-11,2026-11-13
C692,Coast,2026-11-11,2026-11-13
C693,Valley,2026-11-12,2026-11-13
C694,Valley,2026-11-11,2026-11-13
C695,North,2026-11-11,2026-11-13
C696,Valley,2026-11-10,2026-11-13
C697,North,2026-11-11,2026-11-13
C698,Coast,2026-11-10,2026-11-13
C699,Coast,2026-11-11,2026-11-13
C700,Coast,2026-11-10,2026-11-13
C701,Coast,2026-11-11,2026-11-13
C702,Coast,2026-11-12,2026-11-13
C703,Coast,2026-11-10,2026-11-13
C704,Coast,2026-11-12,2026-11-13
C705,Coast,2026-11-11,2026-11-13
C706,North,2026-11-10,2026-11-13
C707,Valley,2026-11-10,2026-11-13
C708,Coast,2026-11-10,2026-11-13
C709,Coast,2026-11-11,2026-11-13
C710,Valley,2026-11-11,2026-11-13
C711,Coast,2026-11-10,2026-11-13
C712,North,2026-11-11,2026-11-13
C713,Coast,2026-11-11,2026-11-13
C714,Coast,2026-11-10,2026-11-13
C715,Coast,2026-11-10,2026-11-13
C716,Valley,2026-11-11,2026-11-13
C717,North,2026-11-10,2026-11-13
C718,Valley,2026-11-11,2026-11-13
C719,Coast,2026-11-10,2026-11-13
C720,North,2026-11-10,2026-11-13
C721,Valley,2026-11-10,2026-11-13
C722,Valley,2026-11-11,2026-11-13
C723,Coast,2026-11-11,2026-11-13
C724,Coast,2026-11-11,2026-11-13
C725,North,2026-11-11,2026-11-14
C726,Coast,2026-11-10,2026-11-14
C727,Valley,2026-11-11,2026-11-14
C728,Coast,2026-11-11,2026-11-14
C729,Valley,2026-11-10,2026-11-14
C730,Coast,2026-11-10,2026-11-14
C731,Valley,2026-11-11,2026-11-14
C732,North,2026-11-12,2026-11-14
C733,North,2026-11-11,2026-11-14
C734,Coast,2026-11-11,2026-11-14
C735,Coast,2026-11-11,2026-11-14
C736,North,2026-11-10,2026-11-14
C737,Coast,2026-11-12,2026-11-14
C738,North,2026-11-11,2026-11-14
C739,North,2026-11-11,2026-11-14
C740,Coast,2026-11-11,2026-11-14
C741,North,2026-11-10,2026-11-14
C742,Valley,2026-11-10,2026-11-14
C743,Coast,2026-11-10,2026-11-14
C744,North,2026-11-11,2026-11-14
C745,Coast,2026-11-10,2026-11-14
C746,Coast,2026-11-10,2026-11-14
C747,Valley,2026-11-10,2026-11-14
C748,Coast,2026-11-11,2026-11-14
C749,Valley,2026-11-11,2026-11-14
C750,Valley,2026-11-10,2026-11-14
C751,Valley,2026-11-11,2026-11-14
C752,Coast,2026-11-12,2026-11-14
C753,Valley,2026-11-12,2026-11-14
C754,Coast,2026-11-11,2026-11-14
C755,North,2026-11-10,2026-11-14
C756,Coast,2026-11-11,2026-11-14
C757,North,2026-11-12,2026-11-14
C758,North,2026-11-12,2026-11-14
C759,Coast,2026-11-12,2026-11-14
C760,Coast,2026-11-11,2026-11-14
C761,North,2026-11-10,2026-11-14
C762,Valley,2026-11-11,2026-11-14
C763,Coast,2026-11-11,2026-11-14
C764,Coast,2026-11-10,2026-11-14
C765,Coast,2026-11-11,2026-11-14
C766,Valley,2026-11-11,2026-11-14
C767,North,2026-11-10,2026-11-14
C768,North,2026-11-11,2026-11-14
C769,North,2026-11-10,2026-11-14
C770,Coast,2026-11-11,2026-11-14
C771,Coast,2026-11-11,2026-11-14
C772,Valley,2026-11-11,2026-11-14
C773,Coast,2026-11-10,2026-11-14
C774,Coast,2026-11-10,2026-11-14
C775,Coast,2026-11-11,2026-11-14
C776,North,2026-11-12,2026-11-14
C777,North,2026-11-10,2026-11-15
C778,Coast,2026-11-10,2026-11-15
C779,North,2026-11-11,2026-11-15
C780,North,2026-11-10,2026-11-15
C781,Coast,2026-11-11,2026-11-15
C782,Coast,2026-11-11,2026-11-15
C783,Coast,2026-11-11,2026-11-15
C784,North,2026-11-12,2026-11-15
C785,North,2026-11-11,2026-11-15
C786,Coast,2026-11-10,2026-11-15
C787,North,2026-11-12,2026-11-15
C788,Coast,2026-11-10,2026-11-15
C789,Valley,2026-11-11,2026-11-15
C790,Coast,2026-11-10,2026-11-15
C791,Valley,2026-11-10,2026-11-15
C792,Coast,2026-11-11,2026-11-15
C793,North,2026-11-10,2026-11-15
C794,Valley,2026-11-10,2026-11-15
C795,Valley,2026-11-12,2026-11-15
C796,North,2026-11-11,2026-11-15
C797,Coast,2026-11-12,2026-11-15
C798,Coast,2026-11-11,2026-11-15
C799,North,2026-11-11,2026-11-15
C800,North,2026-11-10,2026-11-15
C801,Coast,2026-11-11,2026-11-15
C802,Coast,2026-11-11,2026-11-15
C803,Valley,2026-11-11,2026-11-15
C804,Coast,2026-11-10,2026-11-15
C805,Coast,2026-11-11,2026-11-15
C806,Coast,2026-11-12,2026-11-15
C807,North,2026-11-11,2026-11-15
C808,Coast,2026-11-11,2026-11-15
C809,Valley,2026-11-10,2026-11-15
C810,Coast,2026-11-12,2026-11-15
C811,North,2026-11-11,2026-11-15
C812,Coast,2026-11-11,2026-11-15
C813,Coast,2026-11-12,2026-11-15
C814,Coast,2026-11-10,2026-11-15
C815,Coast,2026-11-11,2026-11-15
C816,Coast,2026-11-10,2026-11-15
C817,North,2026-11-12,2026-11-15
C818,Valley,2026-11-11,2026-11-16
C819,Coast,2026-11-11,2026-11-16
C820,Coast,2026-11-10,2026-11-16
C821,Coast,2026-11-12,2026-11-16
C822,Valley,2026-11-10,2026-11-16
C823,North,2026-11-10,2026-11-16
C824,Coast,2026-11-11,2026-11-16
C825,Valley,2026-11-10,2026-11-16
C826,North,2026-11-11,2026-11-16
C827,Coast,2026-11-12,2026-11-16
C828,Valley,2026-11-11,2026-11-16
C829,North,2026-11-11,2026-11-16
C830,Coast,2026-11-10,2026-11-16
C831,Coast,2026-11-12,2026-11-16
C832,Coast,2026-11-11,2026-11-16
C833,Coast,2026-11-10,2026-11-16
C834,North,2026-11-11,2026-11-16
C835,Coast,2026-11-11,2026-11-16
C836,Coast,2026-11-11,2026-11-16
C837,North,2026-11-12,2026-11-16
C838,North,2026-11-11,2026-11-16
C839,North,2026-11-10,2026-11-16
C840,Coast,2026-11-10,2026-11-16
C841,North,2026-11-11,2026-11-16
C842,Coast,2026-11-11,2026-11-16
C843,Coast,2026-11-11,2026-11-16
C844,Coast,2026-11-11,2026-11-16
C845,Coast,2026-11-11,2026-11-16
C846,North,2026-11-11,2026-11-16
C847,North,2026-11-11,2026-11-16
C848,Coast,2026-11-11,2026-11-16
C849,Coast,2026-11-11,2026-11-16
C850,Valley,2026-11-10,2026-11-16
C851,Valley,2026-11-10,2026-11-16
C852,Valley,2026-11-12,2026-11-16
C853,Coast,2026-11-11,2026-11-16
C854,Coast,2026-11-10,2026-11-16
C855,North,2026-11-12,2026-11-16
C856,Coast,2026-11-12,2026-11-16
C857,North,2026-11-11,2026-11-16
C858,North,2026-11-10,2026-11-16
C859,Valley,2026-11-10,2026-11-16
C860,Coast,2026-11-12,2026-11-16
C861,Coast,2026-11-10,2026-11-16
C862,North,2026-11-11,2026-11-16
C863,Coast,2026-11-12,2026-11-16
C864,Coast,2026-11-11,2026-11-16
C865,Coast,2026-11-11,2026-11-16
C866,Coast,2026-11-10,2026-11-16
C867,North,2026-11-10,2026-11-16
C868,North,2026-11-10,2026-11-16
C869,Valley,2026-11-10,2026-11-16
C870,North,2026-11-11,2026-11-16
C871,Coast,2026-11-10,2026-11-16
C872,Valley,2026-11-10,2026-11-16
C873,Coast,2026-11-10,2026-11-16
C874,North,2026-11-11,2026-11-16
C875,Valley,2026-11-10,2026-11-16
C876,North,2026-11-10,2026-11-16
C877,Valley,2026-11-10,2026-11-16
C878,Coast,2026-11-11,2026-11-16
C879,Valley,2026-11-11,2026-11-16
C880,North,2026-11-11,2026-11-16
C881,Coast,2026-11-11,2026-11-16
C882,North,2026-11-12,2026-11-16
C883,Coast,2026-11-10,2026-11-16
C884,Valley,2026-11-12,2026-11-16
C885,Coast,2026-11-11,2026-11-16
C886,Valley,2026-11-12,2026-11-16
C887,Coast,2026-11-10,2026-11-16
C888,Valley,2026-11-10,2026-11-16
C889,Coast,2026-11-11,2026-11-16
C890,North,2026-11-10,2026-11-16
C891,Coast,2026-11-11,2026-11-16
C892,North,2026-11-11,2026-11-16
C893,North,2026-11-10,2026-11-16
C894,Coast,2026-11-11,2026-11-16
C895,Coast,2026-11-10,2026-11-16
C896,Coast,2026-11-11,2026-11-16
C897,Coast,2026-11-11,2026-11-16
C898,Coast,2026-11-10,2026-11-16
C899,North,2026-11-11,2026-11-16
C900,Valley,2026-11-12,2026-11-16
C901,Coast,2026-11-11,2026-11-16
C902,Coast,2026-11-10,2026-11-16
C903,Valley,2026-11-11,2026-11-16
C904,North,2026-11-11,2026-11-16
C905,Coast,2026-11-11,2026-11-16
C906,Valley,2026-11-10,2026-11-16
C907,Coast,2026-11-11,2026-11-16
C908,Coast,2026-11-10,2026-11-16
C909,Coast,2026-11-10,2026-11-16
C910,Coast,2026-11-11,2026-11-16
C911,Coast,2026-11-11,2026-11-16
C912,Coast,2026-11-10,2026-11-16
C913,North,2026-11-12,2026-11-16
C914,Valley,2026-11-12,2026-11-16
C915,Coast,2026-11-10,2026-11-16
C916,North,2026-11-11,2026-11-16
C917,North,2026-11-11,2026-11-16
C918,Valley,2026-11-11,2026-11-16
C919,Valley,2026-11-11,2026-11-16
C920,North,2026-11-11,2026-11-16
C921,Coast,2026-11-11,2026-11-16
C922,Coast,2026-11-11,2026-11-16
C923,Valley,2026-11-11,2026-11-16
C924,Valley,2026-11-10,2026-11-16
C925,North,2026-11-10,2026-11-16
C926,Coast,2026-11-11,2026-11-16
C927,Coast,2026-11-11,2026-11-16
C928,Coast,2026-11-10,2026-11-16
C929,Coast,2026-11-11,2026-11-16
C930,Coast,2026-11-12,2026-11-16
C931,North,2026-11-12,2026-11-16
C932,North,2026-11-10,2026-11-16
C933,Coast,2026-11-12,2026-11-16
