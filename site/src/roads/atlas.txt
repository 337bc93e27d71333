1 | par 6 | ease -3 | fair -2, forge -1 onlooker, well -1, mill 0
2 | par 5 | generosity -1 | wood -1 onlooker, fair 0, forge 3, mill 3
3 | par 5 | trust 0, belonging -1 | crossroads 0, wood 3 or inn 5, well 1, chapel 3
4 | par 6 | humility -1 | forge 3, chapel 0, bridge 0, inn 1 onlooker
5 | par 6 | whimsy -1 | forge -1, mill 2, hayfield 1 onlooker, bridge 2
6 | par 6 | ease -1 | hayfield -1, mill 1, wood 5, bridge 3
7 | par 7 | generosity -1 | chapel 2 onlooker, inn -1, orchard 1, fair 2 onlooker
8 | par 6 | trust -1, belonging -1 | orchard -2, bridge 1 onlooker, inn -1, wood 1
9 | par 9 | humility -1 | crossroads 0, forge 0, fair 3, inn 3
10 | par 6 | whimsy -1 | mill -1, inn 1 onlooker, well 2, orchard 2
11 | par 10 | ease -1 | well 2 onlooker, mill -1, forge 3, orchard 2
12 | par 8 | generosity -1 | wood 2, orchard -1, fair 4, bridge 2
13 | par 8 | trust -1, belonging -1 | hayfield 0, bridge 1 onlooker, well 1, wood 1
14 | par 6 | humility -1 | inn 0 onlooker, crossroads 0 onlooker, bridge 2, well 2
15 | par 7 | whimsy -1 | hayfield -1, well 0, forge 1, bridge 3 onlooker
16 | par 8 | ease -2 | fair -1 onlooker, wood -1, well 4, orchard 2
17 | par 8 | generosity -3 | mill -1, bridge -1, inn -1, wood 1
18 | par 6 | trust -1, belonging -2 | chapel -3, well -1, inn -1, orchard 1
19 | par 5 | humility -2 | chapel -2, crossroads 0, bridge 0, well 1
20 | par 7 | whimsy -1 | inn 0, bridge 0 onlooker, orchard 1, forge 2
21 | par 7 | ease -3 | hayfield -3, wood -2, fair 0 onlooker, orchard 2
22 | par 7 | generosity -2 | fair -2 onlooker, orchard -1, mill 1, chapel 2 onlooker
23 | par 7 | trust 0, belonging -1 | well 0, wood 4, hayfield 3, bridge 1 onlooker
24 | par 9 | humility -1 | well 1, crossroads 0 onlooker, fair 5, orchard 2 onlooker
25 | par 7 | whimsy -1 | forge -1, well 0, hayfield 1, bridge 3 onlooker
26 | par 7 | ease -1 | wood 1, bridge 1, well 2, orchard 4
27 | par 9 | generosity -3 | wood -1 onlooker, mill -2, inn 1 onlooker, bridge 1
28 | par 6 | trust -1, belonging -1 | hayfield 3, well -2, orchard 0, bridge 0 onlooker
29 | par 5 | humility -2 | fair -2, inn -1, bridge 1, crossroads 1
30 | par 6 | whimsy -1 | well -1, inn 0, hayfield 2 onlooker, orchard 3
31 | par 6 | ease -1 | forge 0, mill 1, wood 2, fair 2
32 | par 6 | generosity -1 | orchard 0, fair 0 onlooker, mill 1, forge 3
33 | par 7 | trust 0, belonging -1 | crossroads 1, wood 0 or inn 1, well 5, bridge 3
34 | par 8 | humility -1 | bridge -1, well 1 onlooker, chapel 1, forge 3
35 | par 6 | whimsy -1 | mill -1, well 1, inn 2, orchard 2
36 | par 8 | ease -1 | well 0, wood 1, fair 1, forge 2 onlooker
37 | par 6 | generosity -2 | forge -2 onlooker, wood 1 onlooker, bridge 1, inn 1
38 | par 8 | trust 0, belonging -1 | hayfield 4 onlooker, well -1, chapel 1 onlooker, orchard 3
39 | par 7 | humility -1 | crossroads -1, forge 2, chapel 1, well 2
40 | par 6 | whimsy -1 | well 0, mill 1, inn 1 onlooker, wood 2
41 | par 8 | ease -2 | wood 0, mill -1, forge 2, well 1 onlooker
42 | par 6 | generosity -2 | orchard -1, bridge -1, wood 0, mill 4
43 | par 5 | trust -2, belonging -1 | inn -2, bridge -2, wood 0, well 1
44 | par 9 | humility -1 | chapel -1, inn 2, forge 3, well 3
45 | par 6 | whimsy -1 | bridge 1, mill 0, well 1, forge 2
46 | par 6 | ease -2 | fair -1, forge -1, hayfield 0, orchard 2
47 | par 7 | generosity -2 | chapel -2, orchard 3, inn 0, mill 0
48 | par 7 | trust 0, belonging -1 | crossroads 3, wood 3 or inn 3, bridge -1 onlooker, hayfield 0 onlooker
49 | par 6 | humility -1 | inn 0 onlooker, orchard 1, crossroads 1 onlooker, chapel 2
50 | par 8 | whimsy -1 | wood 1, inn 0, orchard 1, bridge 2 onlooker
51 | par 6 | ease -2 | forge -1 onlooker, bridge -1, well 0, orchard 3
52 | par 7 | generosity -1 | wood 0 onlooker, orchard 3, chapel 0, inn 5
53 | par 7 | trust 0, belonging -1 | wood 0, well 1, inn 1, hayfield 4 onlooker
54 | par 6 | humility -1 | forge 3, chapel 0, orchard 0 onlooker, bridge 1
55 | par 6 | whimsy -1 | mill 0, forge 0, wood 1, bridge 3
56 | par 5 | ease -1 | fair -1 onlooker, wood 1, forge 2 onlooker, orchard 2
57 | par 6 | generosity -2 | orchard -2, mill 0, inn 1, fair 2
58 | par 7 | trust -2, belonging -1 | inn -2, chapel 0, wood 0, well 1
59 | par 6 | humility -2 | bridge -1, fair -1, forge 0, crossroads 2
60 | par 6 | whimsy -1 | well -1, hayfield 0, wood 3, mill 2
61 | par 8 | ease -1 | wood 0, well 1 onlooker, bridge 2, orchard 5
62 | par 7 | generosity -2 | fair -1, chapel -1 onlooker, forge 4, wood 0
63 | par 9 | trust 0, belonging -1 | wood 2, inn 1, bridge 1, well 5
64 | par 7 | humility -1 | chapel 3, crossroads 0 onlooker, bridge 1, forge 1
65 | par 6 | whimsy -1 | inn -1 onlooker, well 0, orchard 2, mill 3
66 | par 6 | ease -1 | forge 1, wood 0, hayfield 5, mill 1
67 | par 6 | generosity -2 | chapel 2 onlooker, forge -1 onlooker, mill -1, orchard 0
68 | par 9 | trust 0, belonging -2 | bridge -1 onlooker, chapel 1, inn 1, well 2
69 | par 6 | humility -2 | crossroads -2 onlooker, fair 0, bridge 0, chapel 2
70 | par 6 | whimsy -1 | mill -1, forge 1, bridge 1, hayfield 3
71 | par 7 | ease -1 | wood 1, bridge 3, well 4, mill 0
72 | par 6 | generosity -2 | bridge -2, orchard -1, chapel 1, inn 5 onlooker
73 | par 8 | trust 0, belonging -1 | hayfield 1 onlooker, orchard 3, well 3, inn 1
74 | par 6 | humility -2 | bridge -1, inn 0, forge 0, fair 1
75 | par 6 | whimsy -1 | bridge -1, well 1, wood 1, orchard 3
76 | par 7 | ease -1 | mill 0, wood 2, bridge 2, orchard 2
77 | par 7 | generosity -2 | mill -2, bridge -1, orchard 2, inn 1 onlooker
78 | par 7 | trust -2, belonging -1 | chapel -1, wood 0, hayfield -2, orchard 1
79 | par 7 | humility -2 | well -2, fair 0, chapel 1, orchard 2 onlooker
80 | par 6 | whimsy -1 | inn -1 onlooker, mill 2, forge 1, well 2
81 | par 8 | ease -2 | fair 0 onlooker, bridge -1, well 1, orchard 4
82 | par 6 | generosity -1 | fair 0, chapel 0 onlooker, inn 1, mill 4
83 | par 8 | trust -2, belonging -1 | crossroads -1, wood 0 or inn -1, bridge 0, chapel 0 onlooker
84 | par 8 | humility -1 | bridge -1, well 1 onlooker, crossroads 2, orchard 2
85 | par 6 | whimsy -1 | hayfield 1 onlooker, well 0, wood 1, mill 2
86 | par 6 | ease -1 | mill 0, fair 0, forge 3 onlooker, orchard 3
87 | par 6 | generosity -1 | orchard 0, wood 1, chapel 4, fair 1
88 | par 8 | trust -1, belonging -2 | bridge -2, crossroads 0, wood 0 or inn 0, orchard 2
89 | par 6 | humility -1 | inn 2 onlooker, bridge -1, crossroads 1, orchard 3 onlooker
90 | par 6 | whimsy -1 | mill -1, orchard 1, well 1, forge 3
91 | par 6 | ease -1 | forge -1, hayfield 2, well 1 onlooker, orchard 3
92 | par 8 | generosity -2 | fair -1, wood -1, inn 2 onlooker, orchard 2
93 | par 8 | trust -1, belonging -1 | orchard 0, crossroads 0, wood 0 or inn 0, hayfield 1 onlooker
94 | par 7 | humility -1 | crossroads 1, chapel 0, bridge 2, well 5 onlooker
95 | par 7 | whimsy -1 | hayfield -1 onlooker, forge 1, inn 2 onlooker, mill 3
96 | par 8 | ease -1 | hayfield 0, forge 0 onlooker, wood 1, orchard 3
97 | par 7 | generosity -2 | chapel 1, bridge -2, inn -1, mill 2
98 | par 7 | trust -1, belonging -1 | well -1, crossroads 0, wood 2 or inn 0, hayfield 2
99 | par 8 | humility -1 | forge -1, fair 3, orchard 2, inn 1 onlooker
100 | par 7 | whimsy -1 | mill -1, hayfield 1 onlooker, inn 3, orchard 2
101 | par 7 | ease -2 | bridge -1, mill 2, fair 0, wood 1
102 | par 7 | generosity -3 | bridge -2, mill -1, chapel -1, inn 1
103 | par 8 | trust 0, belonging -1 | orchard -1, chapel 2 onlooker, inn 1, well 3
104 | par 6 | humility -1 | fair 0, bridge 1, well 1, crossroads 4
105 | par 7 | whimsy -1 | hayfield 0 onlooker, bridge 1, mill 1, inn 3 onlooker
106 | par 8 | ease -3 | fair -2, wood -1, forge 0 onlooker, mill 1
107 | par 6 | generosity -1 | forge 0 onlooker, wood 1 onlooker, fair 1 onlooker, chapel 3
108 | par 7 | trust 0, belonging -2 | crossroads 1, wood -2 or inn 1, orchard 4, hayfield 2 onlooker
109 | par 8 | humility -2 | bridge -1, inn 0 onlooker, forge 0, well 1 onlooker
110 | par 6 | whimsy -1 | wood 0, inn 1, orchard 1, well 2
111 | par 7 | ease -1 | hayfield 3, mill 0, bridge 1, orchard 4
112 | par 8 | generosity -1 | orchard 3, fair 0, inn 2 onlooker, wood 4 onlooker
113 | par 5 | trust -1, belonging -1 | bridge -2 onlooker, inn -1, wood 3, orchard 1
114 | par 7 | humility -1 | forge -1, fair 1, chapel 1, crossroads 2
115 | par 7 | whimsy -1 | forge -1, wood 0, orchard 2, hayfield 4
116 | par 7 | ease -3 | wood -2, bridge -1, fair 0 onlooker, hayfield 0
117 | par 6 | generosity -1 | fair -1 onlooker, orchard 0, inn 2 onlooker, wood 2
118 | par 6 | trust -1, belonging -2 | crossroads -1, wood -2 or inn 1, chapel 0, well 0
119 | par 7 | humility -1 | chapel 2, well 0, orchard 0, inn 2
120 | par 6 | whimsy -1 | hayfield -1 onlooker, wood 0, well 1, mill 4
121 | par 6 | ease -1 | bridge -1, wood 1, hayfield 4, well 5 onlooker
122 | par 6 | generosity -3 | orchard -3, forge -1 onlooker, wood -1, fair 1
123 | par 6 | trust -2, belonging -1 | chapel -3, hayfield -1, bridge -1, well 1
124 | par 7 | humility -2 | fair -1, crossroads 0, forge 0, chapel 2
125 | par 7 | whimsy -1 | wood 0, bridge 0 onlooker, inn 1, orchard 2
126 | par 6 | ease -1 | mill 0, fair 3, hayfield 4, bridge 1
127 | par 5 | generosity -1 | fair 0, forge 3 onlooker, chapel 4, wood 0
128 | par 6 | trust -1, belonging -1 | orchard -2, hayfield 0, wood 3, bridge 1 onlooker
129 | par 8 | humility -1 | chapel -1, inn 1, forge 2, crossroads 3 onlooker
130 | par 7 | whimsy -1 | bridge 0, mill 0, forge 2, inn 3
131 | par 7 | ease -1 | bridge 2, mill -1, wood 2, forge 3
132 | par 8 | generosity -2 | chapel -2, bridge 1, wood 1, inn 2 onlooker
133 | par 8 | trust -1, belonging -1 | hayfield -1 onlooker, crossroads 1, wood -1 or inn 1, chapel 2
134 | par 9 | humility -1 | inn 0, orchard 0 onlooker, fair 3, chapel 3
135 | par 8 | whimsy -1 | wood 0, bridge 0 onlooker, inn 2, mill 2
136 | par 9 | ease -1 | wood 0, well 2 onlooker, fair 5, forge 2 onlooker
137 | par 5 | generosity -2 | fair -2, forge 0, chapel 0, bridge 4
138 | par 7 | trust -2, belonging -1 | orchard -2, crossroads -2, wood 0 or inn 0, chapel 1
139 | par 6 | humility -1 | well -1, chapel 2, crossroads 1, forge 4
140 | par 6 | whimsy -1 | well 0, orchard 0, wood 2, forge 2
141 | par 6 | ease -2 | hayfield -2, mill 3, wood 0, fair 1 onlooker
142 | par 8 | generosity -1 | chapel 0, wood 4 onlooker, orchard 3, bridge 2
143 | par 6 | trust 0, belonging -1 | bridge -1 onlooker, crossroads 2, wood 1 or inn 2, hayfield 2
144 | par 8 | humility -1 | orchard 2 onlooker, bridge 0, chapel 0, forge 1
145 | par 7 | whimsy -1 | wood 0, mill 1, inn 2 onlooker, hayfield 2
146 | par 7 | ease -1 | wood 1, forge 4 onlooker, fair 1, orchard 4
147 | par 6 | generosity -3 | wood -2, forge -2, inn -1 onlooker, mill 1
148 | par 8 | trust -1, belonging -1 | crossroads 3, wood 1 or inn 0, bridge 0, well 0
149 | par 6 | humility -2 | inn -2 onlooker, fair -1, well 0 onlooker, chapel 1
150 | par 7 | whimsy -1 | mill -1, inn 0 onlooker, wood 2, forge 4
151 | par 8 | ease -1 | forge 0 onlooker, well 1 onlooker, wood 5, fair 4
152 | par 9 | generosity -1 | forge 0, fair 1 onlooker, chapel 2 onlooker, orchard 2
153 | par 8 | trust -1, belonging -1 | hayfield 1, crossroads 2, wood -1 or inn 3, well 2
154 | par 7 | humility -2 | chapel 0, inn -1 onlooker, forge 0, orchard 2 onlooker
155 | par 7 | whimsy -1 | inn 1 onlooker, mill 0, wood 2, forge 2
156 | par 9 | ease -1 | bridge 1, well 1 onlooker, mill 2, forge 4
157 | par 9 | generosity -1 | chapel -1 onlooker, mill 1, orchard 1, bridge 3
158 | par 7 | trust 0, belonging -1 | orchard 1, crossroads 2, wood 0 or inn 2, well 4
159 | par 10 | humility -1 | inn 0, fair 3, crossroads 0, well 2 onlooker
160 | par 6 | whimsy -1 | wood -1, forge 1, inn 2 onlooker, hayfield 2 onlooker
161 | par 7 | ease -3 | well -3 onlooker, wood -1, bridge 0, forge 1
162 | par 6 | generosity -1 | wood 0 onlooker, mill 0, orchard 3, forge 2
163 | par 9 | trust -1, belonging -1 | hayfield -1 onlooker, wood 0, bridge 2 onlooker, inn 1
164 | par 6 | humility -1 | forge -1, inn 1 onlooker, bridge 2, fair 2
165 | par 6 | whimsy -1 | well -1, hayfield 0, inn 2 onlooker, forge 3
166 | par 6 | ease -1 | mill 0, wood 2, hayfield 4, bridge 1
167 | par 6 | generosity -1 | orchard -1, chapel 1, bridge 4, forge 3
168 | par 5 | trust -1, belonging -1 | wood -1, orchard 0, inn -1, chapel 1
169 | par 7 | humility -2 | chapel -1, forge -1, bridge 0, inn 3
170 | par 8 | whimsy -1 | wood 0, forge 1, mill 1, bridge 2 onlooker
171 | par 8 | ease -3 | fair -2 onlooker, hayfield -2, wood 0, bridge 2
172 | par 8 | generosity -3 | bridge -2, wood -1 onlooker, chapel -1, mill 2
173 | par 7 | trust 0, belonging -2 | crossroads 1, wood -1 or inn 1, chapel 0 onlooker, hayfield 4
174 | par 6 | humility -2 | crossroads -2 onlooker, well 1, bridge 0, orchard 1 onlooker
175 | par 6 | whimsy -1 | forge -1, well 0, orchard 2, hayfield 3
176 | par 6 | ease -1 | forge -1 onlooker, hayfield 4, well 1, wood 4
177 | par 6 | generosity -2 | mill 0, inn -1, forge 0, bridge 2
178 | par 6 | trust -1, belonging -1 | hayfield 2 onlooker, well -2, inn -1, chapel 1
179 | par 7 | humility -1 | chapel -1, crossroads 0 onlooker, forge 3, bridge 2
180 | par 7 | whimsy -1 | wood 0, bridge 0 onlooker, well 1, inn 2 onlooker
181 | par 6 | ease -1 | wood 1, mill 0, fair 5, well 1 onlooker
182 | par 8 | generosity -3 | orchard -3, mill 0, forge 0 onlooker, bridge 1
183 | par 6 | trust 0, belonging -2 | bridge -1 onlooker, wood -1, inn 2, chapel 1
184 | par 8 | humility -1 | well -1 onlooker, crossroads 1, orchard 4, fair 2
185 | par 6 | whimsy -1 | orchard 0, forge 0, well 2, inn 2
186 | par 7 | ease -2 | hayfield 2, wood -1, forge 0, bridge 0
187 | par 8 | generosity -1 | wood 1, bridge 1, orchard 2, mill 3
188 | par 6 | trust -1, belonging -1 | crossroads -1, wood 1 or inn 1, orchard 1, well 2
189 | par 8 | humility -1 | fair 0, forge 1, crossroads 1 onlooker, chapel 2
190 | par 6 | whimsy -1 | bridge -1, inn 2, well 1, hayfield 2
191 | par 7 | ease -1 | bridge -1, wood 4, well 1, orchard 2
192 | par 8 | generosity -2 | fair -1 onlooker, bridge -1, chapel 4, inn 1
193 | par 8 | trust -1, belonging -1 | well -2, chapel 0 onlooker, inn 2, bridge 1
194 | par 6 | humility -1 | well -1 onlooker, forge 0, chapel 1, orchard 3 onlooker
195 | par 7 | whimsy -1 | well -1, inn 0, mill 1, bridge 3 onlooker
196 | par 5 | ease -1 | wood 0, bridge 0, forge 2 onlooker, orchard 3
197 | par 5 | generosity -3 | bridge -3, fair -1, inn -1 onlooker, forge 0 onlooker
198 | par 5 | trust -1, belonging -1 | inn -1, orchard 0, wood 0, hayfield 1 onlooker
199 | par 8 | humility -1 | inn 1 onlooker, fair 4, bridge 0, forge 1
200 | par 5 | whimsy -1 | mill 0, orchard 0, well 1, hayfield 2
201 | par 6 | ease -1 | well -1, wood 1, mill 4, hayfield 2
202 | par 8 | generosity -1 | fair 1, orchard 0, inn 1 onlooker, forge 2 onlooker
203 | par 6 | trust -2, belonging -1 | crossroads -1, wood 0 or inn -1, chapel -1, bridge 1
204 | par 8 | humility -2 | chapel -1, crossroads 0, orchard 1 onlooker, inn 2
205 | par 7 | whimsy -1 | wood -1, mill 0, forge 2, inn 4 onlooker
206 | par 6 | ease -3 | wood -2, mill -2, forge -1 onlooker, bridge 1
207 | par 6 | generosity -2 | bridge -2, chapel 2 onlooker, wood 0 onlooker, forge 1
208 | par 8 | trust -1, belonging -1 | hayfield 0, bridge 0, chapel 1 onlooker, inn 1
209 | par 5 | humility -2 | fair -2, forge -1, chapel 1, orchard 1 onlooker
210 | par 6 | whimsy -1 | well -1, wood 1, forge 2, inn 2
211 | par 8 | ease -1 | fair 0, bridge 1, forge 3 onlooker, orchard 4
212 | par 8 | generosity -3 | wood -1, inn -1, forge -1, bridge 1
213 | par 6 | trust -1, belonging -1 | chapel -2, crossroads 0, wood 0 or inn 2, orchard 1
214 | par 7 | humility -1 | well 3, chapel -1, crossroads 1 onlooker, bridge 2
215 | par 6 | whimsy -1 | wood -1, hayfield 1, well 2, forge 2
216 | par 6 | ease -1 | wood 0, hayfield 1, fair 2 onlooker, mill 2
217 | par 7 | generosity -1 | bridge 0, mill 1, orchard 4, forge 2 onlooker
218 | par 7 | trust -2, belonging -1 | bridge -2 onlooker, inn -2, chapel -1 onlooker, well 0
219 | par 7 | humility -1 | fair -1, chapel 1, inn 2, forge 3
220 | par 6 | whimsy -1 | hayfield -1 onlooker, inn 1, well 1, wood 3
221 | par 7 | ease -2 | bridge -2, hayfield 3, well -1 onlooker, forge 2 onlooker
222 | par 5 | generosity -1 | forge -1 onlooker, inn 0 onlooker, chapel 5 onlooker, mill 3
223 | par 7 | trust 0, belonging -1 | well 0, crossroads 2, wood 1 or inn 2, orchard 3
224 | par 6 | humility -2 | crossroads -2 onlooker, chapel 0, inn 1, well 1
225 | par 6 | whimsy -1 | well -1, inn 0 onlooker, wood 3, bridge 2
226 | par 8 | ease -1 | forge 2, well 0 onlooker, hayfield 4, bridge 0
227 | par 8 | generosity -2 | fair -2, wood 1, inn 1, bridge 2
228 | par 7 | trust 0, belonging -2 | inn 0, chapel -1 onlooker, orchard 1, hayfield 3 onlooker
229 | par 6 | humility -1 | forge -1, crossroads 1 onlooker, well 2, bridge 3
230 | par 7 | whimsy -1 | mill -1, wood 1, forge 1, hayfield 4
231 | par 5 | ease -3 | hayfield -3, bridge -1, mill -1, wood 0
232 | par 7 | generosity -2 | bridge -2, wood 1, inn 1, mill 4
233 | par 6 | trust -1, belonging -1 | chapel -2, wood 1, hayfield -1, inn 2
234 | par 8 | humility -1 | orchard 0 onlooker, crossroads 0 onlooker, fair 5, inn 2
235 | par 7 | whimsy -1 | wood -1, hayfield 0, inn 3 onlooker, orchard 3
236 | par 8 | ease -1 | well 2, bridge 0, forge 4 onlooker, wood 1
237 | par 8 | generosity -1 | mill 1, orchard 1, bridge 4, wood 1
238 | par 8 | trust 0, belonging -1 | crossroads 4, wood 1 or inn 1, hayfield 3, well 1
239 | par 6 | humility -2 | well -2, bridge 0, chapel 0, orchard 2
240 | par 6 | whimsy -1 | mill 1, hayfield 0, wood 1, inn 2 onlooker
241 | par 6 | ease -2 | wood -2, well 0, forge 1, hayfield 3
242 | par 7 | generosity -3 | forge -3, mill -1, wood 0, fair 1
243 | par 8 | trust 0, belonging -1 | inn 1, hayfield 2, wood 1, bridge 3
244 | par 8 | humility -1 | inn 0 onlooker, chapel 2, bridge 4, forge 1
245 | par 6 | whimsy -1 | forge -1, wood 1, well 1, orchard 3
246 | par 6 | ease -1 | bridge -1, hayfield 1, fair 3 onlooker, wood 2
247 | par 8 | generosity -1 | orchard 3, wood 0, chapel 4, bridge 1
248 | par 8 | trust -2, belonging -1 | bridge -2, hayfield -2 onlooker, well -1, inn 0
249 | par 8 | humility -1 | forge 2, chapel 0, inn 1 onlooker, orchard 2
250 | par 7 | whimsy -1 | hayfield -1 onlooker, well 0, bridge 1 onlooker, forge 3
251 | par 10 | ease -2 | fair -1 onlooker, mill 3, well 0 onlooker, forge 0, orchard 2
252 | par 7 | generosity -2 | chapel -2, mill 0, inn 3 onlooker, forge 1 onlooker, orchard 1
253 | par 10 | trust -2, belonging -1 | crossroads -1, wood 1 or inn -1, hayfield 1 onlooker, bridge 1, orchard 1
254 | par 8 | humility -2 | well -1, inn 2 onlooker, bridge 0, crossroads 1 onlooker, orchard 2
255 | par 7 | whimsy -2 | inn -2, well 0, hayfield 0 onlooker, mill 2, bridge 2
256 | par 11 | ease -2 | wood 0, hayfield 1, well 0 onlooker, bridge 5, forge 2 onlooker
257 | par 8 | generosity -3 | fair -3, inn 0 onlooker, orchard -1, wood 1 onlooker, bridge 2
258 | par 7 | trust -1, belonging -1 | well -1, hayfield -1, crossroads 2, wood 0 or inn 1, orchard 4
259 | par 7 | humility -3 | bridge -3, well -2 onlooker, chapel -1, forge 0, fair 1
260 | par 8 | whimsy -1 | forge -1, inn 1, orchard 2, bridge 3 onlooker, mill 3
261 | par 10 | ease -2 | hayfield -2, wood 1, bridge 1, fair 3 onlooker, orchard 2
262 | par 9 | generosity -2 | forge -2 onlooker, wood 0, chapel 1, orchard 3, mill 3
263 | par 11 | trust -1, belonging -1 | hayfield 1, inn 4, wood 1, chapel 0, orchard 1
264 | par 9 | humility -2 | fair -1, well -1, chapel 1, inn 2, forge 3
265 | par 10 | whimsy -1 | bridge 0, forge 0, hayfield 2 onlooker, orchard 5, well 2
266 | par 6 | ease -2 | bridge -1, hayfield -1, wood 0, forge 2 onlooker, orchard 5
267 | par 8 | generosity -2 | chapel 1 onlooker, forge -2, fair -1 onlooker, bridge 0, mill 2
268 | par 9 | trust -1, belonging -1 | bridge -1 onlooker, inn 0, chapel 1, orchard 2, well 3
269 | par 6 | humility -1 | bridge -1, inn 1 onlooker, chapel 3, crossroads 5 onlooker, orchard 2
270 | par 7 | whimsy -2 | hayfield -1, well -1, forge 0, orchard 1, mill 3
271 | par 10 | ease -3 | forge -2, mill -1, fair 1, hayfield 1, well 1
272 | par 13 | generosity -3 | bridge -2, chapel -2 onlooker, mill 0, wood 0, fair 1 onlooker
273 | par 8 | trust -1, belonging -1 | orchard -1, crossroads -1, wood 4 or inn 4, well 2, bridge 4
274 | par 8 | humility -1 | inn -1, fair 1, forge 3, well 2, chapel 4
275 | par 6 | whimsy -1 | wood -1, forge 1, hayfield 1, inn 2, mill 5
276 | par 8 | ease -2 | hayfield 1, forge -1, bridge -1, well 4 onlooker, fair 1 onlooker
277 | par 7 | generosity -2 | mill -1, forge 0 onlooker, fair 1, orchard 1, bridge 4
278 | par 8 | trust -1, belonging -1 | crossroads -1, wood 0 or inn 1, well 3, bridge 1 onlooker, orchard 3
279 | par 11 | humility -1 | forge -1, well 4 onlooker, crossroads 0 onlooker, chapel 4, orchard 3 onlooker
280 | par 8 | whimsy -2 | hayfield -1 onlooker, forge -1, orchard 1, bridge 2, wood 2
281 | par 7 | ease -2 | wood -1, mill 0, hayfield 3, bridge 4, well 0
282 | par 6 | generosity -2 | forge -1 onlooker, wood -1 onlooker, orchard 0, mill 2, bridge 4
283 | par 7 | trust -1, belonging -1 | well -2, bridge -1 onlooker, hayfield 0 onlooker, inn 0, wood 5
284 | par 7 | humility -2 | inn -1 onlooker, bridge 2, chapel -1, fair 0, orchard 2
285 | par 8 | whimsy -1 | forge 0, well 0, wood 1, hayfield 3 onlooker, orchard 4
286 | par 10 | ease -3 | bridge -3, well -2 onlooker, hayfield 1, mill 0, forge 2
287 | par 6 | generosity -2 | orchard -1, wood -1 onlooker, forge 0 onlooker, chapel 2, mill 3
288 | par 9 | trust -1, belonging -1 | bridge -2, orchard 0, crossroads 0, wood 2 or inn 1, chapel 4 onlooker
289 | par 8 | humility -1 | orchard -1, forge 0, fair 3, bridge 2, well 4 onlooker
290 | par 8 | whimsy -2 | wood -2, well 0, hayfield 0 onlooker, mill 1, bridge 2 onlooker
291 | par 11 | ease -2 | hayfield 1, fair 1, mill 0, well -1, bridge 0
292 | par 8 | generosity -2 | fair 0, bridge -1, wood 1 onlooker, mill 2, inn 3
293 | par 10 | trust 0, belonging -2 | chapel -1 onlooker, crossroads 0, wood -1 or inn 2, orchard 2, bridge 4 onlooker
294 | par 8 | humility -1 | bridge -1, inn 2, forge 3, well 2, crossroads 3 onlooker
295 | par 8 | whimsy -1 | mill -1, forge 2, inn 2, bridge 2, well 4
296 | par 7 | ease -3 | mill -1, hayfield -2, wood -1, well 0, fair 2
297 | par 10 | generosity -2 | mill -1, wood 0, inn 1, bridge 3, forge 3
298 | par 9 | trust -1, belonging -1 | orchard 0, crossroads 0, wood 2 or inn 0, bridge 1 onlooker, chapel 4
299 | par 9 | humility -1 | inn -1 onlooker, forge 2, chapel 2, well 2, crossroads 3 onlooker
300 | par 8 | whimsy -1 | bridge 0 onlooker, orchard 0, mill 1, hayfield 2 onlooker, wood 3
301 | par 10 | ease -2 | forge 0, hayfield 1, bridge 0, well 3 onlooker, orchard 2
302 | par 11 | generosity -3 | forge -1, fair -2 onlooker, bridge 0, mill 0, wood 2
303 | par 7 | trust -1, belonging -1 | inn -1, orchard -1, chapel 1 onlooker, bridge 1, hayfield 2
304 | par 7 | humility -3 | well -2, forge -2, fair -1, bridge 1, orchard 1 onlooker
305 | par 7 | whimsy -1 | mill 0, well 1, forge 1, inn 2, hayfield 5
306 | par 13 | ease -3 | fair -2 onlooker, mill -2, bridge 3, wood 0, forge 2 onlooker
307 | par 8 | generosity -3 | wood -2 onlooker, inn -2, mill 1, bridge 0, forge 5 onlooker
308 | par 8 | trust 0, belonging -2 | hayfield 1, bridge 0, wood -1, inn 5, chapel 2 onlooker
309 | par 6 | humility -2 | orchard -2 onlooker, fair -1, chapel 0, inn 1, crossroads 4
310 | par 7 | whimsy -1 | forge -1, bridge 0, mill 2, wood 2, inn 4
311 | par 8 | ease -3 | mill -2, fair -2 onlooker, bridge -1, hayfield 2, wood 2
312 | par 9 | generosity -3 | orchard -2, mill -2, fair 1 onlooker, bridge 1, forge 1 onlooker
313 | par 9 | trust -2, belonging -1 | well -3, wood 2, hayfield -2 onlooker, orchard 1, inn -1
314 | par 7 | humility -3 | well -3 onlooker, inn -2, crossroads -1 onlooker, forge 0, orchard 1 onlooker
315 | par 10 | whimsy -1 | bridge 0, inn 3 onlooker, hayfield 1 onlooker, forge 1, well 2
316 | par 6 | ease -3 | wood -3, well -2, fair -1, mill 2, forge 1 onlooker
317 | par 13 | generosity -2 | wood -2, inn 1 onlooker, mill 2, fair 1 onlooker, orchard 3
318 | par 7 | trust -2, belonging -2 | hayfield -2, wood -2, bridge 0 onlooker, chapel -1, orchard 0
319 | par 8 | humility -1 | orchard -1 onlooker, fair 1, forge 2, crossroads 3 onlooker, inn 4 onlooker
320 | par 11 | whimsy -1 | mill -1, hayfield 1 onlooker, forge 2, inn 5 onlooker, bridge 3
321 | par 8 | ease -2 | well -1 onlooker, mill 0, bridge 1, wood 3, orchard 2
322 | par 10 | generosity -3 | fair -1, mill -1, inn -1 onlooker, forge 0, wood 1 onlooker
323 | par 6 | trust -1, belonging -1 | well -2, bridge 0, hayfield 0, orchard 1, inn 0
324 | par 9 | humility -2 | inn 0 onlooker, bridge -1, fair 1, chapel 3, crossroads 2 onlooker
325 | par 8 | whimsy -1 | well -1, hayfield 1, forge 1, mill 2, inn 5
326 | par 6 | ease -2 | bridge -1, wood 0, well 0, forge 1 onlooker, orchard 4
327 | par 6 | generosity -3 | chapel 0 onlooker, inn -3 onlooker, wood -2 onlooker, mill -1, fair 0 onlooker
328 | par 10 | trust -1, belonging -1 | crossroads 0, wood -1 or inn 0, chapel 1 onlooker, hayfield 4 onlooker, orchard 2
329 | par 11 | humility -2 | well -1 onlooker, bridge 2, orchard 0 onlooker, crossroads 1 onlooker, inn 2 onlooker
330 | par 7 | whimsy -1 | hayfield -1 onlooker, forge 1, inn 1 onlooker, bridge 3, mill 4
331 | par 9 | ease -3 | hayfield -3, fair -1 onlooker, well -1, forge 2 onlooker, bridge 3
332 | par 8 | generosity -3 | forge -3 onlooker, orchard -1, wood 0 onlooker, fair 2 onlooker, bridge 1
333 | par 9 | trust -1, belonging -1 | bridge -1 onlooker, inn 0, chapel 2 onlooker, well 2, hayfield 1
334 | par 8 | humility -2 | orchard -1, forge -1, inn 1 onlooker, well 1 onlooker, crossroads 4 onlooker
335 | par 8 | whimsy -1 | mill -1, hayfield 1 onlooker, bridge 1 onlooker, inn 2, forge 5
336 | par 7 | ease -2 | fair -1 onlooker, bridge 0, well 1 onlooker, mill 1, forge 3 onlooker
337 | par 8 | generosity -2 | bridge 0, orchard -1, inn 0 onlooker, fair 1, wood 3 onlooker
338 | par 7 | trust -1, belonging -2 | hayfield -1 onlooker, crossroads 0, wood 0 or inn 1, chapel 3, orchard 0
339 | par 8 | humility -3 | crossroads -3 onlooker, chapel 0, orchard 0 onlooker, well 0, bridge 1
340 | par 11 | whimsy -1 | inn -1, well 0, orchard 5, bridge 1 onlooker, forge 2
341 | par 8 | ease -2 | bridge -1, forge 0, hayfield 2, wood 2, fair 4 onlooker
342 | par 7 | generosity -3 | chapel -3, fair -2, mill 1, forge 3, wood 0 onlooker
343 | par 8 | trust -2, belonging -1 | orchard -3, bridge -1 onlooker, wood 1, inn -1, well 5
344 | par 10 | humility -1 | orchard 0 onlooker, well 4 onlooker, bridge 3, crossroads 0, chapel 3
345 | par 8 | whimsy -1 | bridge -1 onlooker, orchard 1, well 5, forge 1, mill 2
346 | par 7 | ease -2 | wood -1, hayfield -1, well 0 onlooker, bridge 3, mill 4
347 | par 10 | generosity -2 | wood 0, fair 0 onlooker, mill 0, orchard 1, forge 3 onlooker
348 | par 8 | trust -2, belonging -1 | bridge -3, wood 1, chapel 1 onlooker, inn -2, hayfield 0
349 | par 10 | humility -1 | forge -1, crossroads 4 onlooker, well 1 onlooker, fair 2, inn 3 onlooker
350 | par 8 | whimsy -1 | well 2, hayfield 0 onlooker, mill 0, inn 2 onlooker, forge 2
351 | par 9 | ease -2 | mill 0, fair 0 onlooker, bridge 4, forge 0 onlooker, hayfield 4
352 | par 10 | generosity -3 | fair -3 onlooker, orchard -2, wood 1 onlooker, inn 1, forge 1 onlooker
353 | par 7 | trust -1, belonging -1 | hayfield 3 onlooker, wood -1, inn -1, orchard 2, well 1
354 | par 9 | humility -1 | orchard 0, bridge 1, crossroads 5, chapel 2, inn 5
355 | par 8 | whimsy -1 | inn -1 onlooker, mill 1, bridge 4 onlooker, wood 1, forge 3
356 | par 6 | ease -2 | well -2, wood -1, hayfield 1, bridge 1, orchard 2
357 | par 9 | generosity -2 | forge -1 onlooker, orchard -1, wood 2, mill 3, chapel 3 onlooker
358 | par 7 | trust -1, belonging -1 | bridge -2 onlooker, orchard 2, crossroads 2, wood 0 or inn 0, well 1
359 | par 6 | humility -1 | chapel -1, forge 0, fair 1, well 4, orchard 5
360 | par 8 | whimsy -1 | mill 1, inn 0 onlooker, forge 2, bridge 2, well 3
361 | par 8 | ease -3 | forge -2, bridge -1, fair -1 onlooker, hayfield 3, wood 1
362 | par 8 | generosity -3 | orchard -2, wood -1, bridge -1, inn 1 onlooker, chapel 1
363 | par 9 | trust -1, belonging -2 | wood 0, inn -1, orchard 1, hayfield 4, bridge 0
364 | par 7 | humility -1 | well 1, bridge 0, crossroads 1, chapel 3, forge 4
365 | par 8 | whimsy -1 | well -1, hayfield 0 onlooker, forge 2, inn 3 onlooker, orchard 4
366 | par 7 | ease -2 | wood -2, hayfield -1, bridge 2, fair 1, orchard 5
367 | par 7 | generosity -3 | chapel 1 onlooker, inn -2 onlooker, orchard -1, mill -1, forge 1
368 | par 11 | trust -1, belonging -1 | chapel -1 onlooker, inn 0, well 0, bridge 2 onlooker, orchard 5
369 | par 9 | humility -2 | crossroads -1, well 0, chapel 1, fair 2, bridge 3
370 | par 7 | whimsy -1 | mill -1, orchard 0, inn 3 onlooker, hayfield 2, bridge 3 onlooker
371 | par 9 | ease -3 | fair -2 onlooker, hayfield -1, well -1 onlooker, mill 0, wood 1
372 | par 6 | generosity -2 | orchard -2, fair 3 onlooker, mill -1, forge 0, bridge 5
373 | par 7 | trust -1, belonging -2 | crossroads 0, wood -1 or inn 0, bridge -1 onlooker, orchard 0, chapel 3
374 | par 10 | humility -1 | inn 0 onlooker, orchard 0 onlooker, well 2 onlooker, fair 3, chapel 5
375 | par 7 | whimsy -1 | hayfield 0 onlooker, orchard 1, wood 1, inn 2 onlooker, forge 3
376 | par 10 | ease -3 | wood -3, bridge -1, hayfield -1, well 2, forge 2
377 | par 7 | generosity -2 | wood 1 onlooker, orchard -1, mill -1, chapel 0 onlooker, fair 3 onlooker
378 | par 7 | trust -2, belonging -2 | chapel -4, inn -1, well -2, wood 1, bridge 0
379 | par 6 | humility -2 | forge -2, crossroads -1, chapel 2, inn 5 onlooker, fair 1
380 | par 7 | whimsy -2 | orchard -2, well 0, bridge 0, mill 1, inn 3 onlooker
381 | par 11 | ease -2 | fair -1 onlooker, mill 0, well 2 onlooker, bridge 2, wood 4
382 | par 7 | generosity -2 | orchard -1, mill -1, inn 1, wood 2 onlooker, forge 4 onlooker
383 | par 13 | trust -1, belonging -1 | hayfield -1 onlooker, orchard 0, well 2, chapel 1 onlooker, wood 3
384 | par 10 | humility -2 | bridge -1, well 0, crossroads 1 onlooker, chapel 2, fair 5
385 | par 7 | whimsy -1 | hayfield -1 onlooker, wood 0, mill 2, well 3, forge 3
386 | par 8 | ease -2 | bridge -1, forge -1, fair 2 onlooker, well 3 onlooker, orchard 2
387 | par 10 | generosity -2 | bridge -1, fair -1 onlooker, chapel 3 onlooker, inn 4, forge 2
388 | par 8 | trust -2, belonging -1 | crossroads -2, wood 1 or inn 0, orchard 0, chapel 3, bridge 0 onlooker
389 | par 9 | humility -2 | fair -2, orchard 2, well 0, crossroads 1 onlooker, inn 2 onlooker
390 | par 7 | whimsy -1 | wood -1, orchard 1, bridge 2, mill 2, well 3
391 | par 13 | ease -2 | forge 0 onlooker, hayfield 1, wood 1, well 2, fair 2 onlooker
392 | par 10 | generosity -3 | fair -2, inn 0, mill -1, forge 2 onlooker, chapel 5 onlooker
393 | par 9 | trust -1, belonging -1 | bridge 0 onlooker, well 0, hayfield -1 onlooker, orchard 1, chapel 4
394 | par 7 | humility -1 | bridge -1, chapel 1, well 1 onlooker, crossroads 3, inn 4 onlooker
395 | par 8 | whimsy -1 | orchard -1, well 0, bridge 2 onlooker, forge 2, mill 5
396 | par 7 | ease -3 | well -3, hayfield -2, bridge -1, fair 2 onlooker, orchard 3
397 | par 7 | generosity -3 | chapel 0, wood -3 onlooker, mill -1, fair -1, inn 2 onlooker
398 | par 11 | trust -2, belonging -1 | wood 1, bridge -1, orchard 0, hayfield -2 onlooker, chapel 5
399 | par 7 | humility -1 | well 0, orchard 0, inn 2, bridge 3, forge 4
400 | par 8 | whimsy -1 | hayfield 0, mill 1, bridge 1, well 3, inn 3
401 | par 11 | ease -3 | fair -1 onlooker, hayfield 1, well -1, bridge 0, orchard 2
402 | par 10 | generosity -2 | mill 0, fair -1 onlooker, forge 0 onlooker, inn 3 onlooker, chapel 4 onlooker
403 | par 9 | trust -1, belonging -1 | inn -1, chapel 0 onlooker, hayfield 3, wood 1, bridge 4 onlooker
404 | par 7 | humility -2 | chapel -1, orchard -1, forge 0, bridge 2, well 2 onlooker
405 | par 7 | whimsy -1 | wood 0, bridge 1, hayfield 1 onlooker, forge 5, mill 2
406 | par 11 | ease -3 | bridge -3, fair -1 onlooker, well 1 onlooker, mill 0, orchard 2
407 | par 6 | generosity -2 | chapel 1, inn -2, fair -1, mill 4, wood 0 onlooker
408 | par 11 | trust -1, belonging -2 | crossroads 0, wood -1 or inn 0, chapel 0 onlooker, hayfield 1 onlooker, well 2
409 | par 13 | humility -1 | forge 3, well 0 onlooker, fair 2, crossroads 1 onlooker, chapel 2
410 | par 9 | whimsy -2 | inn -2, mill -1, orchard 2, forge 1, bridge 2 onlooker
411 | par 9 | ease -2 | wood -1, forge -1 onlooker, hayfield 1, fair 2, mill 4
412 | par 10 | generosity -3 | fair -2, wood -1 onlooker, mill 0, inn 1 onlooker, forge 2 onlooker
413 | par 10 | trust -1, belonging -2 | orchard -2, well -1, wood 0, hayfield 0 onlooker, bridge 2 onlooker
414 | par 10 | humility -1 | orchard 0 onlooker, chapel 2, forge 1, well 5 onlooker, inn 3 onlooker
415 | par 8 | whimsy -1 | mill 0, inn 0 onlooker, hayfield 2 onlooker, forge 3, bridge 5 onlooker
416 | par 9 | ease -2 | forge 1, bridge -1, hayfield -1, wood 1, orchard 2
417 | par 7 | generosity -2 | mill 2, bridge -2, inn 0 onlooker, wood 1 onlooker, orchard 1
418 | par 9 | trust -1, belonging -1 | hayfield -1 onlooker, wood -1, orchard 3, well 4, inn 0
419 | par 7 | humility -1 | crossroads 1 onlooker, inn 0 onlooker, orchard 1, fair 3, forge 3
420 | par 6 | whimsy -1 | bridge -1, hayfield 4 onlooker, mill 1, wood 1, orchard 3
421 | par 8 | ease -2 | bridge 2, hayfield 1, fair -1, mill 0, well 0 onlooker
422 | par 11 | generosity -2 | fair -1 onlooker, chapel -1 onlooker, orchard 0, bridge 5, forge 1
423 | par 10 | trust -1, belonging -2 | wood -1, inn 0, chapel 1 onlooker, orchard 0, bridge 2
424 | par 11 | humility -2 | orchard 0 onlooker, bridge 0, fair 1, forge 4, inn 2 onlooker
425 | par 11 | whimsy -1 | wood -1, hayfield 1 onlooker, inn 4 onlooker, mill 1, bridge 2 onlooker
426 | par 8 | ease -2 | hayfield 1, wood -2, bridge 3, forge 0, fair 1
427 | par 8 | generosity -3 | mill -3, orchard -2, chapel 3 onlooker, wood 1, inn 1
428 | par 8 | trust 0, belonging -2 | chapel 2, orchard -1, inn 0, hayfield 2 onlooker, wood -1
429 | par 7 | humility -2 | bridge -1, forge 3, orchard -1, well 0, fair 2
430 | par 10 | whimsy -1 | bridge -1, well 1, inn 4 onlooker, mill 2, wood 2
431 | par 10 | ease -2 | bridge -2, well 0, forge 2, wood 2, hayfield 2
432 | par 11 | generosity -3 | bridge -2, inn -1, fair 1, chapel 1 onlooker, mill 2
433 | par 9 | trust -1, belonging -1 | wood -1, hayfield 0 onlooker, orchard 1, chapel 4, well 1
434 | par 10 | humility -2 | orchard -2 onlooker, well -1 onlooker, crossroads 1 onlooker, fair 3, chapel 2
435 | par 8 | whimsy -1 | inn 1 onlooker, mill 4, hayfield 1 onlooker, bridge 1, orchard 2
436 | par 11 | ease -3 | hayfield -3, wood -1, well 1 onlooker, mill 0, bridge 2
437 | par 8 | generosity -2 | wood 0 onlooker, inn -1, forge 2 onlooker, bridge 1, mill 5
438 | par 8 | trust -1, belonging -1 | orchard 0, hayfield 1 onlooker, wood 0, inn 0, chapel 3 onlooker
439 | par 10 | humility -1 | crossroads 1 onlooker, inn 1 onlooker, orchard 4 onlooker, chapel 1, forge 3
440 | par 6 | whimsy -2 | forge -1, well -1, mill 0, bridge 1, inn 2 onlooker
441 | par 8 | ease -2 | well -1, hayfield 2, fair 0, forge 1 onlooker, wood 4
442 | par 8 | generosity -2 | mill -1, fair -1, wood 2, bridge 2, chapel 3 onlooker
443 | par 7 | trust -1, belonging -1 | chapel -2, crossroads -1, wood 2 or inn 1, bridge 5 onlooker, orchard 3
444 | par 10 | humility -1 | orchard 1 onlooker, crossroads 0 onlooker, forge 3, well 5 onlooker, inn 3 onlooker
445 | par 10 | whimsy -1 | mill 0, well 0, wood 1, inn 5 onlooker, forge 3
446 | par 11 | ease -2 | fair -2 onlooker, mill 3, forge 0, bridge 1, hayfield 5
447 | par 10 | generosity -2 | orchard -1, wood 3 onlooker, forge 1 onlooker, chapel 1, bridge 2
448 | par 8 | trust 0, belonging -2 | wood -1, inn 4, bridge -1 onlooker, chapel 4 onlooker, hayfield 1
449 | par 9 | humility -2 | well -1 onlooker, forge 2, orchard 0 onlooker, chapel 0, bridge 1
450 | par 7 | whimsy -2 | orchard -2, wood -1, inn 2 onlooker, mill 1, well 2
451 | par 7 | ease -2 | hayfield -2, wood -1, fair 2 onlooker, well 5 onlooker, orchard 4
452 | par 9 | generosity -2 | mill -2, bridge 0, orchard 3, chapel 0, forge 5 onlooker
453 | par 9 | trust -1, belonging -1 | orchard -1, crossroads 0, wood 1 or inn 2, well 1, chapel 4
454 | par 9 | humility -1 | forge 3, fair 0, inn 4, well 1, crossroads 1
455 | par 7 | whimsy -1 | mill 0, well 0, hayfield 1, inn 3 onlooker, bridge 4 onlooker
456 | par 10 | ease -2 | well 1, forge -1 onlooker, bridge -1, fair 1 onlooker, orchard 3
457 | par 9 | generosity -3 | wood -3, mill -1, inn 1, bridge 0, orchard 2
458 | par 7 | trust -1, belonging -2 | well -2, hayfield -1, chapel 2 onlooker, bridge -1 onlooker, wood 1
459 | par 8 | humility -2 | orchard -2, inn 0, chapel 1, bridge 1, crossroads 3
460 | par 8 | whimsy -1 | inn -1 onlooker, orchard 1, hayfield 2, forge 3, well 3
461 | par 8 | ease -2 | forge 2 onlooker, well -2, wood 0, bridge 1, orchard 3
462 | par 7 | generosity -3 | mill -2, bridge 1, orchard -2, forge -1, chapel 1
463 | par 9 | trust -1, belonging -1 | hayfield 0 onlooker, chapel -1, well 3, inn 0, orchard 2
464 | par 8 | humility -1 | fair -1, well 4 onlooker, inn 1, chapel 2, forge 5
465 | par 7 | whimsy -1 | wood -1, mill 0, forge 2, orchard 3, hayfield 4
466 | par 6 | ease -2 | bridge 0, fair -1 onlooker, hayfield 0, well 1, forge 5
467 | par 9 | generosity -2 | fair 1 onlooker, wood -2 onlooker, bridge 0, forge 2 onlooker, mill 3
468 | par 9 | trust -1, belonging -2 | inn 3, well -3, chapel -2 onlooker, orchard 0, hayfield -1
469 | par 10 | humility -2 | chapel 0, bridge -1, inn 0 onlooker, well 2 onlooker, forge 3
470 | par 7 | whimsy -2 | well -1, wood -1, mill 0, bridge 1, inn 3 onlooker
471 | par 7 | ease -2 | wood -1, hayfield 0, forge 0 onlooker, mill 1, fair 3 onlooker
472 | par 8 | generosity -2 | wood -1 onlooker, fair 0, inn 1, bridge 2, forge 2
473 | par 9 | trust -1, belonging -1 | bridge -1, chapel 1, crossroads 0, wood 1 or inn 2, hayfield 2 onlooker
474 | par 7 | humility -1 | bridge 0, orchard 4, chapel 0, well 1 onlooker, inn 2 onlooker
475 | par 6 | whimsy -1 | hayfield 3 onlooker, bridge -1, forge 1, mill 1, inn 3 onlooker
476 | par 10 | ease -2 | bridge -1, wood 0, hayfield 1, fair 2, forge 5 onlooker
477 | par 12 | generosity -2 | orchard 2, forge 2 onlooker, inn 0, wood 0, bridge 1
478 | par 9 | trust -1, belonging -1 | orchard -2, inn 3, chapel 2 onlooker, wood 1, well 2
479 | par 13 | humility -1 | inn 0, fair 3, well 3 onlooker, bridge 1, orchard 2 onlooker
480 | par 8 | whimsy -2 | inn -2 onlooker, mill 1, wood 1, forge 1, hayfield 2 onlooker
481 | par 11 | ease -2 | mill 1, bridge 0, fair -1 onlooker, well 1 onlooker, hayfield 1
482 | par 8 | generosity -2 | bridge -1, wood 0 onlooker, orchard 1, mill 2, fair 3 onlooker
483 | par 9 | trust -1, belonging -2 | hayfield -1, well -1, chapel 0 onlooker, bridge 0, inn 3
484 | par 9 | humility -1 | well 0, orchard 3 onlooker, bridge 1, inn 4 onlooker, fair 1
485 | par 7 | whimsy -2 | well -2, mill -1, hayfield 1, inn 1 onlooker, wood 3
486 | par 8 | ease -2 | forge -2, hayfield 3, bridge 0, fair 1 onlooker, mill 5
487 | par 10 | generosity -2 | forge -1 onlooker, bridge -1, orchard 4, mill 2, wood 1 onlooker
488 | par 6 | trust -1, belonging -1 | crossroads -1, wood 3 or inn 4, bridge 0 onlooker, hayfield 0, orchard 1
489 | par 8 | humility -1 | crossroads -1 onlooker, inn 2, bridge 2, fair 3, forge 4
490 | par 11 | whimsy -1 | bridge 0, orchard 4, forge 0, wood 2, hayfield 2
491 | par 11 | ease -2 | bridge -1, hayfield 1, mill 1, fair 1, orchard 3
492 | par 6 | generosity -3 | chapel 0, wood -3 onlooker, inn -2, mill 0, bridge 1
493 | par 8 | trust -2, belonging -2 | hayfield -2 onlooker, orchard -2, inn -1, well -1, wood 0
494 | par 9 | humility -1 | orchard 0, chapel 0, forge 5, inn 3 onlooker, well 4 onlooker
495 | par 7 | whimsy -1 | hayfield -1, forge 1, wood 1, inn 3 onlooker, well 4
496 | par 11 | ease -2 | forge 1 onlooker, well -1, mill 3, bridge -1, wood 2
497 | par 10 | generosity -3 | bridge -2, orchard -2, wood 1, mill 4, inn 1 onlooker
498 | par 10 | trust -1, belonging -1 | inn -1, well 0, wood 3, bridge 2 onlooker, orchard 2
499 | par 7 | humility -2 | fair -1, inn -1 onlooker, forge 0, orchard 5 onlooker, bridge 1
500 | par 10 | whimsy -1 | well -1, orchard 3, wood 1, mill 2, forge 2
